// Which part of the page is showing.
import ./spotlight
import ./workshop

pub table Stage | label: Str {
  versions      | "Versions"
  compare       | "Compare"
  timetable     | "Timetable"
  ideas         | "Ideas"
  handout       | "Handout"
}

pub var stage = Stage.compare

pub fn go_to(next: Stage) {
  @stage = next

  // Whatever was under the pointer is about to go, and won't hear the pointer leave.
  spotlight.point_at(none)
}

pub fn show_pair(id: Int) {
  row = workshop.current.pair_with(id) else return
  go_to(:compare)
  Window.scroll_to("pair-{row.first().id}")
  Window.focus("pair-{row.first().id}")
}

pub fn show_cuts() {
  go_to(:timetable)
  Window.focus("safe-cuts")
}

pub fn show_plans() {
  go_to(:timetable)
  Window.focus("plans")
}
