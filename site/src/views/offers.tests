import test_tabs { BrowserTab, css, open_tab }
import ../rules/day { Day }
import ../rules/helpers { merge_of, section_of }
import ../rules/section { Section }
import ./page_steps { apply_as_both, drag_up, open_mayas_way, open_on }

with test_tabs

// All that the cards say, line by line.
fn lines_of(tab: BrowserTab, cards: Str) -> List<Text> {
  tab.texts(css("{cards} h3, {cards} p, {cards} li"))
}

test "the topic cuts are listed in order, each with its sections, minutes, losses and end" {
  tab = open_mayas_way(:timetable)
  expect lines_of(tab, "#topic-cuts header") == [
    "Finding your way around",
    "10 sections, 230 min, to end at 09:25",
    "Making and moving files",
    "4 sections, 100 min, to end at 11:50",
    "Wildcards",
    "7 sections, 165 min, to end at 10:30",
    "Pipes and filters",
    "4 sections, 100 min, to end at 11:50",
    "Loops",
    "4 sections, 105 min, to end at 11:45",
    "Shell scripts",
    "2 sections, 55 min, to end at 13:20",
  ]
  expect lines_of(tab, "#topic-cuts .offer:nth-child(5)")[2..] == [
    "Loses loops, variables and scripts.",
    "11:35 Loops",
    "12:50 Rename 200 recordings",
    "13:10 Shell scripts",
    "13:40 Tally the whole survey",
  ]
}

test "one press makes a topic cut, and one Undo takes it all back" {
  tab = open_mayas_way(:timetable)
  before = tab.texts(css(".slot strong"))
  tab.click("Cut the topic Loops at 11:35")
  expect tab.texts(css(".slot strong")) == before[..7] + ["Wrap-up"]
  expect tab.texts(css(".verdict")) == ["Ready to teach"]
  expect tab.has_text(css(".totals"), "09:00 to 11:45")

  tab.click("Undo")
  expect tab.texts(css(".slot strong")) == before
  expect tab.has_text(css(".totals"), "09:00 to 14:15")
}

test "the page opens with an unmet need, so it says to mend that before cutting a topic" {
  tab = open_tab("/")
  tab.click("Timetable")
  expect tab.has_text(css("#topic-cuts"), "Mend the unmet needs first.")
  tab.click(css(".snag button"))
  expect tab.texts(css("#topic-cuts h3")) == ["Finding your way around"]
}

test "long lists are folded, can be opened in full, and fit a phone" {
  set_time_limit(120s)
  chain = List.filled_by(16, at => {
    section_of("Step {at}", 10, gives: "i{at}", needs: if at < 2 { "" } else { "i{at - 1}" })
  })

  tab = open_on(merge_of(chain, chain))
  tab.resize(360, 740)
  tab.click("Timetable")
  first = ".offer:first-child"
  expect tab.count(css(".offer")) == 6 and tab.count(css("{first} li")) == 5
  expect tab.has_text(css("{first} .losses"), "i11, i12 and 3 more.")

  tab.click("Show all 15 sections")
  tab.click("Show all 14 topic cuts")
  expect tab.count(css(".offer")) == 14 and tab.count(css("{first} li")) == 15
  expect tab.has_text(css("{first} .losses"), "i13, i14 and i15.")
  expect not tab.overflows_horizontally(css("html"))
}

test "a cut of few sections that loses many ideas folds those, and keeps their capitals" {
  set_time_limit(300s)
  tab = open_tab("/")
  apply_as_both(
    tab,
    "## Welcome (10 min, essential)\n"
      + "## Basics (30 min)\n- teaches: A, B, C, D, E, F, G, H, I, J, K, L, M\n"
      + "## Drill (10 min, exercise)\n- needs: a",
  )
  tab.click("Timetable")
  expect tab.texts(css("#topic-cuts .offer p")) == [
    "2 sections, 40 min, to end at 09:10",
    "Loses A, B, C, D, E, F, G, H, I, J, K, L and 1 more.",
  ]

  tab.press_in("Show all 13 ideas", "enter")
  expect tab.texts(css(".losses")) == ["Loses A, B, C, D, E, F, G, H, I, J, K, L and M."]
  expect tab.texts(css(".offer .fold")) == ["Show fewer"]
}

// The running order and the picture always have to agree.
fn marked(tab: BrowserTab) -> List<Text> {
  titles = tab.texts(css(".slot .marked strong"))
  expect tab.texts(css(".merged .marked")) == titles
  titles
}

test "the pointer or the keyboard marks a topic cut's sections, whichever got there last" {
  set_time_limit(120s)
  tab = open_mayas_way(:timetable)
  tab.resize(1400, 2400)
  scripts: List<Text> = ["Shell scripts", "Tally the whole survey"]
  tab.focus("Cut the topic Loops at 11:35")
  tab.press("tab")
  expect marked(tab) == scripts
  tab.hover(css(".offer h3", text: "Loops"))
  expect marked(tab) == ["Loops", "Rename 200 recordings"] + scripts
  tab.hover(css("h1"))
  expect marked(tab) == scripts
  tab.focus("Undo")
  expect marked(tab).is_empty()
}

test "the marks follow a cut that changes, and don't outlast one that's made" {
  set_time_limit(120s)
  tab = open_mayas_way(:timetable)
  tab.resize(1400, 2400)
  tab.click("Cut Tally the whole survey")
  tab.hover(css("h1"))
  tab.focus("Cut the topic Loops at 11:35")
  expect marked(tab).size == 3
  tab.press("ctrl+z")
  expect marked(tab).size == 4
  tab.press("enter")
  tab.press("ctrl+z")
  expect tab.count(css(".slot")) == 12 and marked(tab).is_empty()
}

fn end_day(tab: BrowserTab, time: Str, skips_lunch: Bool = false) {
  tab.click("Change the day")
  tab.type("Ends by", time)
  if skips_lunch { tab.click("Stop for lunch") }
  tab.click("Save")
}

const plans_for_half_past_one: List<Text> = [
  "Keep the topics",
  "2 sections, 45 min, to end at 13:30",
  "Loses no idea. 2 exercises stay.",
  "12:50 Rename 200 recordings",
  "13:40 Tally the whole survey",
  "Keep the practice",
  "2 sections, 55 min, to end at 13:20",
  "Loses scripts. 3 exercises stay.",
  "13:10 Shell scripts",
  "13:40 Tally the whole survey",
]

test "two plans come when the day is too short, and each marks and takes just what it shows" {
  set_time_limit(120s)
  tab = open_mayas_way(:timetable)
  expect tab.count(css("#plans")) == 0
  end_day(tab, "13:30")
  expect lines_of(tab, "#plans .offer") == plans_for_half_past_one
  expect tab.count(css("#plans > p")) == 0 and tab.count(css("#topic-cuts .offer")) == 6

  (name, first, end) = each(
    ("Keep the topics", "Rename 200 recordings", "13:30"),
    ("Keep the practice", "Shell scripts", "13:20"),
  )
  taken: List<Text> = [first, "Tally the whole survey"]
  before = tab.texts(css(".slot strong"))
  tab.hover("Cut to fit: {name}")
  expect marked(tab) == taken
  tab.click("Cut to fit: {name}")
  expect tab.texts(css(".slot strong")) == before.filter(title => not taken.has(title))
  expect tab.has_text(css(".totals"), "09:00 to {end}") and tab.count(css("#plans, .late")) == 0
  expect tab.texts(css(".verdict")) == ["Ready to teach"]

  tab.click("Undo")
  expect tab.texts(css(".slot strong")) == before
}

test "the checklist leads to the plans" {
  tab = open_mayas_way(:timetable)
  end_day(tab, "13:30")
  tab.click("Compare")
  tab.click("See the plans")
  expect tab.is_focused(css("#plans"))
}

test "the plans follow the day, down to a morning" {
  tab = open_mayas_way(:timetable)
  end_day(tab, "13:30")
  end_day(tab, "12:00", skips_lunch: true)
  expect lines_of(tab, "#plans .offer") == [
    "Keep the topics",
    "4 sections, 90 min, to end at 12:00",
    "Loses scripts. 1 exercise stays.",
    "11:20 The busiest site",
    "12:20 Rename 200 recordings",
    "12:40 Shell scripts",
    "13:10 Tally the whole survey",
    "Keep the practice",
    "4 sections, 100 min, to end at 11:50",
    "Loses pipes, sort and scripts. 2 exercises stay.",
    "10:50 Pipes and filters",
    "11:20 The busiest site",
    "12:40 Shell scripts",
    "13:10 Tally the whole survey",
  ]
}

test "an essential exercise keeps all that it rests on, so no plan keeps the practice" {
  tab = open_mayas_way(:timetable)
  end_day(tab, "13:30")
  tab.click("Edit Maya’s Tally the whole survey")
  tab.click("Essential, so never suggested as a cut")
  tab.click("Save")
  expect tab.has_text(css("#topic-cuts"), "There are none.")
  expect lines_of(tab, ".offer") == [
    "Keep the topics",
    "3 sections, 50 min, to end at 13:25",
    "Loses no idea. 1 exercise stays.",
    "09:40 Treasure hunt",
    "11:20 The busiest site",
    "12:50 Rename 200 recordings",
  ]
  expect tab.texts(css("#plans > p")) == ["There’s no plan that keeps the practice."]
}

test "nothing is offered while a move leaves a need unmet, and Undo brings the plans back" {
  set_time_limit(120s)
  tab = open_mayas_way(:timetable)
  end_day(tab, "13:30")
  drag_up(tab, "Treasure hunt")
  expect tab.count(css(".offer")) == 0
  expect tab.has_text(css("#plans"), "Mend the unmet needs first.")
  expect tab.has_text(css("#topic-cuts"), "Mend the unmet needs first.")
  tab.click("Undo")
  expect lines_of(tab, "#plans .offer") == plans_for_half_past_one
}

// Both versions have a welcome of 10 minutes, and then these sections.
fn open_with(rest: [Section], minutes: Int) -> BrowserTab {
  lesson = [section_of("Welcome", 10, is_essential: true)] + rest
  var merge = merge_of(lesson, lesson)
  merge.day = Day { end: 9 * 60 + minutes, lunch: none }
  tab = open_on(merge)
  tab.click("Timetable")
  tab
}

test "plans that come out the same are shown once, and the page says when there's none" {
  tab = open_with(
    [
      section_of("Paths, slowly", 30, gives: "paths"),
      section_of("Paths, briskly", 15, gives: "paths"),
      section_of("Hunt", 15, needs: "paths", is_exercise: true),
    ],
    45,
  )
  expect lines_of(tab, ".offer") == [
    "Keep the topics · Keep the practice",
    "1 section, 30 min, to end at 09:40",
    "Loses no idea. 1 exercise stays.",
    "09:10 Paths, slowly",
  ]
  expect tab.count(css("#plans > p")) == 0
  end_day(tab, "09:05")
  expect tab.count(css(".offer")) == 0
  expect tab.has_text(css("#plans"), "There’s no plan that fits the day.")
}

test "past 18 sections the page says that it hasn't tried everything, and not that there's no plan" {
  set_time_limit(120s)
  size = each(18, 19)
  tab = open_with(List.filled_by(size, at => section_of("Step {at}", 4, gives: "i{at}")), 50)
  expect tab.texts(css("#plans .offer li"))[0] == "09:50 Step 10"
  expect tab.has_text(css("#plans"), "hasn’t tried everything") == (size == 19)
  end_day(tab, "09:05")
  expect tab.has_text(
    css("#plans"),
    if size == 19 { "No plan was found" } else { "There’s no plan" },
  )
}

// The hardest case that's known has 18 short sections that can go, and then 41 that need them.
fn open_sixty(optional: Int, minutes: Int) -> BrowserTab {
  open_with(
    List.filled_by(59, at => if at < optional {
      section_of("Step {at}", 1 + at * 7 % 19, gives: "a, b, c, d, own {at}", is_exercise: at == 3)
    } else {
      section_of("Step {at}", 15 + at % 5, needs: "a, b, c, d", is_essential: true)
    }),
    minutes,
  )
}

test "with 60 sections, a plan takes the sections that it lists and ends when it said" {
  set_time_limit(180s)
  (optional, minutes) = each((18, 850), (59, 240))
  tab = open_sixty(optional, minutes)
  first = "#plans .offer:first-child"
  tab.click(css("{first} .fold"))
  listed = tab.texts(css("{first} li span"))
  promised = tab.texts(css("{first} .figures"))[0].cut_text("to end at ").1 else panic("no end")
  before = tab.texts(css(".slot strong"))
  tab.click(css("{first} header button"))
  expect tab.texts(css(".slot strong")) == before.filter(title => not listed.has(title))
  expect tab.has_text(css(".totals"), "09:00 to {promised}")
  expect tab.texts(css(".verdict")) == ["Ready to teach"]
}
