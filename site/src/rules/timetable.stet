// The third rule: section and break minutes add up exactly to the length that's shown.
import ./day { Day }
import ./section { Minutes, Section }

pub table Pause | label: Str {
  short_break   | "Break"
  lunch         | "Lunch"
}

// A section's place in the day, and the pause that comes just before it, if there is one.
pub data Slot { pause: Break?, start: Int, minutes: Minutes }
pub data Break { kind: Pause, start: Int, minutes: Minutes }

pub fn Slot.end(self) -> Int { @start + @minutes }

pub fn Slot.pause_minutes(self) -> Int { @pause?.minutes else 0 }

// Whether the slot, with its pause, begins just at `time` and has no idle minute within it.
spec fn Slot.follows(self, time: Int) -> Bool {
  @start == time + @pause_minutes() and if @pause is some(pause) { pause.start == time }
}

// Only `plan` can make a timetable, so every figure that the page shows obeys these claims.
pub type Timetable {
  pub readonly slots: List<Slot>,
  pub readonly start: Int,
  pub readonly teaching: Int,
  pub readonly breaks: Int,
  pub readonly length: Int,
}
  claim @teaching == @slots.sum(slot => slot.minutes)
  claim @breaks == @slots.sum(slot => slot.pause_minutes())
  claim @length == @teaching + @breaks
  // The clock agrees with the sums: nothing overlaps, and no minute is unaccounted for.
  claim every at in 0..@slots.size {
    @slots[at].follows(if at == 0 { @start } else { @slots[at - 1].end() })
  }
  claim if @slots.last() is some(last) { last.end() == @start + @length }

pub fn Timetable.end(self) -> Int { @start + @length }

pub fn Timetable.sum_text(self) -> Text {
  "{@teaching} min of sections + {@breaks} min of breaks = {@length} min"
}

// Gives each section a slot, in order, with breaks between sections and never inside one.
pub fn plan(lesson: [Section], day: Day) -> Timetable {
  claim result.start == day.start and result.slots.size == lesson.size
  claim every at in 0..lesson.size { result.slots[at].minutes == lesson[at].minutes }

  var slots = List<Slot>(), teaching = 0, breaks = 0
  var pace = Pace { has_eaten: false, stretch: 0 }
  for section in lesson {
    now = day.start + teaching + breaks
    pause = pace.pause_before(section.minutes, now, day)
    pause_minutes = pause?.minutes else 0
    slots.push(Slot { pause, start: now + pause_minutes, minutes: section.minutes })
    teaching += section.minutes
    breaks += pause_minutes
  }

  Timetable { slots, start: day.start, teaching, breaks, length: teaching + breaks }
}

// How the learners are doing. `stretch` is the minutes of teaching since their last pause.
type Pace { has_eaten: Bool, stretch: Int }

fn Pace.pause_before(edit self, minutes: Minutes, now: Int, day: Day) -> Break? {
  pause = @pause_due(minutes, now, day)
  if pause is some(taken) {
    @stretch = 0
    @has_eaten = @has_eaten or taken.kind == :lunch
  }

  @stretch += minutes
  pause
}

fn Pace.pause_due(self, minutes: Minutes, now: Int, day: Day) -> Break? {
  if @stretch == 0 { return none }

  is_tired = @stretch + minutes > day.longest_stretch
  if day.lunch is some(lunch) and not @has_eaten and day.start < lunch.around < day.end {
    // Lunch goes now if waiting for the end of the next section would miss its time by more.
    next_chance = now + minutes + (if is_tired { day.break_minutes } else { 0 })
    if lunch.around - now <= next_chance - lunch.around {
      return Break { kind: :lunch, start: now, minutes: lunch.minutes }
    }
  }

  if is_tired {
    Break { kind: :short_break, start: now, minutes: day.break_minutes }
  } else {
    none
  }
}
