// The merged lesson against the clock, in an order that can be changed by hand.
import icons { Icon }
import extra/sortable { Sortable }
import ../rules/agenda { Item }
import ../rules/day { clock_text, length_text }
import ../rules/pair { Side }
import ../rules/timetable { Break }
import ../spotlight
import ../words { and_list }
import ../workshop
import ./section_form { EditButton }

pub view RunningOrder() {
  fn move(id: Int, before: Int?) { workshop.change(it => it.move(id, before)) }

  <section class="sheet">
    <header>
      <h2>"Running order"</h2>
      for side in Side.all {
        <button class="small ghost" on.click={workshop.change(it => it.follow(side))}>
          "Follow {workshop.current.name(side)}’s order"
        </button>
      }
    </header>
    if workshop.items.is_empty() {
      <p class="empty">"Nothing is in the lesson yet. Choose some sections under Compare."</p>
    } else {
      <Sortable
        class="running-order"
        items={workshop.items}
        id={item => item.id}
        name={item => item.entry.section.title}
        label="Running order"
        on.move={move(value.id, value.before)}
      >
        view row(item) {
          <div class="slot">
            if item.slot.pause is some(pause) { <PauseLine pause={pause}/> }
            <SectionLine item={item}/>
          </div>
        }
      </Sortable>
      <Totals/>
    }
  </section>
}

view SectionLine(item: Item) {
  live shown = item.entry.section

  <div
    class="line editable side-{item.entry.side.name}"
    class.side-shared={item.is_shared}
    class.late={item.runs_over}
    class.marked={spotlight.marked.has(item.id)}
    on.pointerenter={spotlight.point_at(item.id)}
    on.pointerleave={spotlight.point_at(none)}
  >
    <span class="clock">{clock_text(item.slot.start)}</span>
    <div class="what">
      <strong>{@shown.title}</strong>
      <small>
        {item.source} if @shown.is_exercise { " · exercise" }
      </small>
      if item.has_unmet_needs() {
        <p class="unmet">
          "Needs {and_list(item.unmet_needs())}, which nothing before it provides."
        </p>
      }
    </div>
    <EditButton entry={item.entry}/>
    <span class="minutes">"{item.slot.minutes} min"</span>
  </div>
}

view PauseLine(pause: Break) {
  <div class="line pause">
    <span class="clock">{clock_text(pause.start)}</span>
    <span class="what">
      <Icon name={if pause.kind == :lunch { icons.utensils } else { icons.coffee }}/>
      {pause.kind.label}
    </span>
    <span class="minutes">"{pause.minutes} min"</span>
  </div>
}

pub view Totals() {
  live planned = workshop.review.timetable

  <p class="totals">
    <span>{@planned.sum_text()}</span>
    <strong>
      "{length_text(@planned.length)}, {clock_text(@planned.start)} to {clock_text(@planned.end())}"
    </strong>
  </p>
}

// A short form of the same list, to keep in view while comparing.
pub view LessonSoFar() {
  <section class="sheet so-far">
    <h2>"The lesson so far"</h2>
    <div>
      for item in workshop.items {
        if item.slot.pause is some(pause) { <PauseLine pause={pause}/> }
        <div
          class="line side-{item.entry.side.name}"
          class.side-shared={item.is_shared}
          class.late={item.runs_over}
        >
          <span class="clock">{clock_text(item.slot.start)}</span>
          <span class="what" class.unmet={item.has_unmet_needs()}>{item.entry.section.title}</span>
          <span class="minutes">"{item.slot.minutes} min"</span>
        </div>
      }
    </div>
    <Totals/>
  </section>
}
