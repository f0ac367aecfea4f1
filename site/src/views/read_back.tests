// No claim says what a view draws, so these check the brief's rules on what's read off the page.
import test_tabs { BrowserTab, css }
import ../rules/agenda
import ../rules/day { Day, Lunch, clock_text }
import ../rules/helpers { example_merge, id_of, merge_of, section_of }
import ../rules/merge { Merge }
import ../rules/section { Minutes }
import ./page_steps { open_on }

with test_tabs

const day_end = 14 * 60 + 30

// Only the first two can be taught. The mixed one teaches paths twice, and runs over.
type Session = mayas_way | tomas_way | mixed | out_of_order | with_a_gap

// No two of the day's figures are alike, or the same as the ones that the page starts with.
fn merge_after(session: Session) -> Merge {
  var merge = example_merge()
  match session {
    :mayas_way => merge.settle_rest(:left)
    :tomas_way => {
      merge.settle_rest(:right)
      merge.follow(:right)
    }
    :mixed => {
      merge.choose(id_of(merge, "Finding your way around"), :both)
      merge.choose(id_of(merge, "The busiest site for owls"), :only(:right))
      merge.settle_rest(:left)
    }
    :out_of_order => {
      merge.settle_rest(:left)
      merge.move(id_of(merge, "Wildcards"), none)
    }
    :with_a_gap => {
      merge.settle_rest(:right)
      merge.leave_out([id_of(merge, "Searching with grep")])
    }
  }

  lunch = Lunch { around: 11 * 60, minutes: 37 }
  merge.day = Day { start: 8 * 60 + 30, end: day_end, longest_stretch: 60, break_minutes: 7, lunch }
  merge
}

fn number_in(text: Str) -> Int {
  text.cut(' ').0.to_int() else panic("“{text}” isn’t a number")
}

// Reads the time that a text ends with, which may be on a later day.
fn time_in(text: Str) -> Int {
  (today, later) = text.cut_text(" +")
  (hour, minute) = (today[today.size - 5..today.size - 3], today[today.size - 2..])
  number_in(later?.strip_suffix("d") else "0") * 24 * 60 + number_in(hour) * 60 + number_in(minute)
}

// Checks a list's times and totals against its own minutes, and returns the time that it ends.
fn check_sums(tab: BrowserTab, list: Str, totals: Str) -> Int {
  minutes = tab.texts(css("{list} .minutes")).map(text => number_in(text))
  for at, clock in tab.texts(css("{list} .clock")) {
    expect time_in(clock) == 8 * 60 + 30 + minutes[..at].sum()
  }

  pauses = tab.texts(css("{list} .pause > :not(.clock)")).chunks(2).map(parts => parts.join(" "))
  expect pauses.all(pause => pause is "Break 7 min" | "Lunch 37 min")

  (length, breaks) =
    (minutes.sum(), tab.texts(css("{list} .pause .minutes")).sum(text => number_in(text)))
  [sum, span] = tab.texts(css("{totals} .totals > *")) else panic("expected one line of totals")
  expect sum == "{length - breaks} min of sections + {breaks} min of breaks = {length} min"
  expect time_in(span) == 8 * 60 + 30 + length
  time_in(span)
}

// The needs on the handout that nothing above them teaches or makes, each after its section's
// title.
fn unmet_on_handout(tab: BrowserTab) -> List<Text> {
  var known = List<Text>(), unmet = List<Text>(), given = List<Text>(), title = "", label = ""
  titles = tab.texts(css(".handout li h3 > span"))
  for text in tab.texts(css(".handout li h3 > span, .handout dt, .handout dd")) {
    if titles.has(text) {
      title = text
      known.extend(given)
    } else if text is "Needs" | "Teaches" | "Makes" {
      label = text
    } else if label != "Needs" {
      given.push(text)
    } else if not known.has(text) {
      unmet.push("{title}: {text}")
    }
  }

  unmet
}

test "each list adds up, and the handout is stamped ready just when it could be taught" {
  set_time_limit(120s)
  session = each(Session.all)
  merge = merge_after(session)
  tab = open_on(merge)
  tab.resize(1400, 900)
  ends_at = check_sums(tab, ".so-far", ".so-far")
  tab.click("Timetable")
  expect check_sums(tab, ".slot", ".sheet") == ends_at
  titles = tab.texts(css(".slot strong"))
  expect titles == merge.lesson().map(entry => entry.section.title)

  tab.click("Handout")
  expect check_sums(tab, ".handout", ".handout") == ends_at
  expect tab.texts(css(".handout li h3 > span")) == titles
  is_ready = unmet_on_handout(tab).is_empty() and ends_at <= day_end
  expect is_ready == (session is :mayas_way | :tomas_way)
  expect tab.texts(css(".stamp")) == [if is_ready { "Ready" } else { "Draft" }]
}

test "a Cut button takes out its own section, strands none, and gives the end that it promised" {
  set_time_limit(120s)
  tab = open_on(merge_after(each(Session.all)))
  tab.click("Handout")
  unmet = unmet_on_handout(tab)
  tab.click("Timetable")
  (before, offered) = (tab.texts(css(".slot strong")), tab.texts(css("#safe-cuts strong")))
  at = offered.size / 2
  promised = time_in(tab.texts(css("#safe-cuts small"))[at])
  tab.click(css("#safe-cuts li:nth-child({at + 1}) button"))
  expect tab.texts(css(".slot strong")) == before.filter(title => title != offered[at])
  expect check_sums(tab, ".slot", ".sheet") == promised

  tab.click("Handout")
  expect unmet_on_handout(tab).all(need => unmet.has(need))
}

test "every cut on the Timetable says that it ends the lesson later just when it does" {
  set_time_limit(120s)

  // These two make a topic. Among the cuts are some that end later, earlier, and at the same time.
  (talk, drill) = (section_of("Talk", 3, gives: "x"), section_of("Drill", 2, needs: "x"))
  rest = [35, 40, 40, 30, 15, 5].map(minutes => section_of("Part", Minutes(minutes)))
  lesson = [section_of("Hello", each(25, 29, 60)), talk, drill] + rest
  var merge = merge_of(lesson, lesson)
  merge.day.break_minutes = each(5, 15)
  tab = open_on(merge)
  tab.click("Timetable")

  offered = agenda.safe_cuts(merge) + agenda.topic_cuts(merge).map(offer => offer.cut)
  lines = tab.texts(css("#safe-cuts small")) + tab.texts(css("#topic-cuts .figures"))
  expect lines.size == offered.size
  for at, cut in offered {
    end = merge.without(cut.ids()).review().timetable.end()
    later = end - merge.review().timetable.end()
    warning = if later > 0 { ", which is {later} min later, as the breaks move" } else { "" }
    expect lines[at].ends_with(", to end at {clock_text(end)}{warning}")
  }
}
