// Whether the lesson is ready, and what stands in the way if it isn't.
import icons { Icon }
import ../navigation
import ../rules/day { clock_text, length_text }
import ../rules/snags { Snag }
import ../words { and_list, title_list }
import ../workshop
import ./section_form

pub view Verdict() {
  live is_ready = workshop.review.is_ready()

  <p class="verdict" class.ready={@is_ready} role="status">
    <Icon name={if @is_ready { icons.badge_check } else { icons.circle_dashed }}/>
    if @is_ready { "Ready to teach" } else { "Not ready yet" }
  </p>
}

pub view Checklist() {
  <ul class="sheet checks" aria-label="Checks" tabindex="-1">
    <Differences/>
    <Order/>
    <Length/>
  </ul>
}

view Check(is_met: Bool, title: Str, children: view()) {
  <li class="check" class.met={is_met}>
    <Icon name={if is_met { icons.circle_check } else { icons.circle_dashed }}/>
    <div><strong>{title}</strong> children()</div>
  </li>
}

view Differences() {
  live open = workshop.review.open_differences
  live title = if @open == 0 {
    "Every difference is settled"
  } else {
    "{@open.with_noun("difference", "differences")} to settle"
  }

  <Check is_met={@open == 0} title={@title}>
    if workshop.current.pairs.first_where(row => row.is_open()) is some(next) {
      <button class="link" on.click={navigation.show_pair(next.first().id)}>
        "Go to the next one"
      </button>
    }
  </Check>
}

view Order() {
  live found = snags.snags(workshop.current)
  live title = if @found.is_empty() {
    "Nothing is used before it’s taught"
  } else {
    "{@found.size.with_noun("need isn’t", "needs aren’t")} met"
  }

  <Check is_met={@found.is_empty()} title={@title}>
    for at, snag in @found key at { <SnagNote snag={snag}/> }
  </Check>
}

view SnagNote(snag: Snag) {
  live id = snag.entry.id

  <div class="snag" class.pending={snag.remedy is :settle(_)}>
    <p>
      "“{snag.entry.section.title}” needs "
      <b>{and_list(snag.need())}</b>
      ", which {snag.cause.phrase}."
    </p>
    match snag.remedy {
      :reorder => <button class="link" on.click={workshop.supply(@id)}>"Fix the order"</button>
      :settle(entries) | :bring_back(entries) => <button
        class="link"
        on.click={workshop.supply(@id)}
      >
        "Add {title_list(entries)}"
      </button>
      :rewrite => <button class="link" on.click={section_form.open(@id)}>"Edit the section"</button>
    }
  </div>
}

view Length() {
  live spare = workshop.review.spare_minutes()
  live (ends, limit) =
    (clock_text(workshop.review.timetable.end()), clock_text(workshop.review.day.end))

  if workshop.lesson.is_empty() {
    <Check is_met={false} title="The lesson is empty"><p>"Choose at least one section."</p></Check>
  } else if @spare < 0 {
    <Check is_met={false} title="It runs {length_text(-@spare)} over">
      <p>"It ends at {@ends}, and the day ends at {@limit}."</p>
      <button class="link" on.click={navigation.show_plans()}>"See the plans"</button>
      " · "
      <button class="link" on.click={navigation.show_cuts()}>"See the safe cuts"</button>
    </Check>
  } else {
    <Check is_met={true} title="It fits the day">
      <p>
        "It ends at {@ends}, with {if @spare == 0 { "nothing" } else { length_text(@spare) }} to spare."
      </p>
    </Check>
  }
}
