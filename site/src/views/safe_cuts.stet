// The sections that can go without stranding anything.
import ../rules/agenda { Cut }
import ../rules/day { clock_text }
import ../spotlight
import ../workshop
import ./cut_button { CutButton }

pub view SafeCuts() {
  live offered = agenda.safe_cuts(workshop.current)

  <section id="safe-cuts" class="sheet" tabindex="-1">
    <h2>"Safe cuts"</h2>
    if @offered.is_empty() {
      <p class="hint">"There are none. Every section is essential, or another depends on it."</p>
    } else {
      <p class="hint">
        "Any of these can go, in any combination, and the rest still have what they need."
      </p>
      <ul>
        for cut in @offered key cut.first().entry.id { <CutLine cut={cut}/> }
      </ul>
    }
  </section>
}

view CutLine(cut: Cut) {
  live entry = cut.first().entry
  live ending = cut.ending_text(workshop.review.timetable.end())

  <li on.pointerenter={spotlight.point_at(@entry.id)} on.pointerleave={spotlight.point_at(none)}>
    <div>
      <strong>{@entry.section.title}</strong>
      <small>"{@entry.section.minutes} min from {clock_text(cut.first().start)}, {@ending}"</small>
    </div>
    <CutButton cut={cut} label="Cut {@entry.section.title}"/>
  </li>
}
