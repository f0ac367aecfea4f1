// The third rule: section and break minutes add up exactly to the length that's shown.
import ./day { Day }
import ./section { Minutes, Section, minutes_in_a_day }

pub table Pause | label: Str {
  short_break   | "Break"
  lunch         | "Lunch"
}

// A section's place in the day, and the pause that comes just before it, if there is one.
pub data Slot { pause: Break?, start: Int, minutes: Minutes }
pub data Break { kind: Pause, start: Int, minutes: Minutes }

pub fn Slot.end(self) -> Int { @start + @minutes }

pub fn Slot.pause_minutes(self) -> Int { @pause?.minutes else 0 }

// Whether the slot, with its pause, begins just at `time` and has no idle minute within it.
spec fn Slot.follows(self, time: Int) -> Bool {
  @start == time + @pause_minutes() and if @pause is some(pause) { pause.start == time }
}

// Only `plan` can make a timetable, so every figure that the page shows obeys these claims.
pub type Timetable {
  pub readonly slots: List<Slot>,
  pub readonly start: Int,
  pub readonly teaching: Int,
  pub readonly breaks: Int,
  pub readonly length: Int,
}
  claim @teaching == @slots.sum(slot => slot.minutes)
  claim @breaks == @slots.sum(slot => slot.pause_minutes())
  claim @length == @teaching + @breaks
  // The clock agrees with the sums: nothing overlaps, and no minute is unaccounted for.
  claim every at in 0..@slots.size {
    @slots[at].follows(if at == 0 { @start } else { @slots[at - 1].end() })
  }
  claim if @slots.last() is some(last) { last.end() == @start + @length }
  claim every slot in @slots { slot.end() <= @start + @length }

pub fn Timetable.end(self) -> Int { @start + @length }

pub fn Timetable.sum_text(self) -> Text {
  "{@teaching} min of sections + {@breaks} min of breaks = {@length} min"
}

// The minutes of teaching at the end of these slots, since the last pause.
spec fn stretch_after(slots: [Slot]) -> Int {
  claim result >= 0 and (result == 0) == slots.is_empty()

  last = slots.last() else return 0
  last.minutes + if last.pause is none { stretch_after(slots[..slots.size - 1]) } else { 0 }
}

spec fn Slot.has_lunch(self) -> Bool { @pause is some(pause) and pause.kind == :lunch }

// Whether the slot has just the pause that the instructors asked for, when it follows `earlier`.
spec fn Slot.keeps_to(self, day: Day, earlier: [Slot]) -> Bool {
  previous = earlier.last() else return @pause is none
  needs_rest = stretch_after(earlier) + @minutes > day.longest_stretch
  next_gap = previous.end() + @minutes + if needs_rest { day.break_minutes } else { 0 }
  if day.lunch is some(lunch)
      and day.start < lunch.around < day.end
      and not earlier.any(slot => slot.has_lunch())
      and (previous.end() - lunch.around).abs() <= (next_gap - lunch.around).abs() {
    return @has_lunch() and @pause_minutes() == lunch.minutes
  }

  not @has_lunch() and @pause_minutes() == if needs_rest { day.break_minutes } else { 0 }
}

// Whether this is the timetable of that lesson, on that day.
pub spec fn Timetable.is_for(self, lesson: [Section], day: Day) -> Bool {
  @start == day.start
    and @slots.size == lesson.size
    and @teaching == lesson.sum(section => section.minutes)
    and every at in 0..lesson.size {
      @slots[at].minutes == lesson[at].minutes and @slots[at].keeps_to(day, @slots[..at])
    }
}

// Gives each section a slot, in order, with breaks between sections and never inside one.
pub fn plan(lesson: [Section], day: Day) -> Timetable {
  claim result.start == day.start and result.slots.size == lesson.size
  claim every at in 0..lesson.size { result.slots[at].minutes == lesson[at].minutes }
  claim result.is_for(lesson, day) and result.end() == pace_after(lesson, day).now

  // The harms: a pause that's cut short or drags on, a second lunch, a section that's begun past
  // lunchtime with no lunch, or too long without a rest.
  claim every slot in result.slots {
    if slot.pause is some(pause) {
      match pause.kind {
        :short_break => pause.minutes == day.break_minutes
        :lunch => pause.minutes == day.lunch?.minutes
      }
    }
  }

  claim result.slots.count(slot => slot.has_lunch()) <= 1
  claim if day.lunch is some(lunch) and day.start < lunch.around < day.end {
    every at in 1..lesson.size {
      result.slots[at - 1].end() < lunch.around
        or result.slots[..at + 1].any(slot => slot.has_lunch())
    }
  }

  claim every at in 0..lesson.size {
    stretch_after(result.slots[..at + 1]) <= max(day.longest_stretch, lesson[at].minutes)
  }

  var slots = List<Slot>(), teaching = 0, breaks = 0, pace = Pace(day)
  for at, section in lesson {
    invariant pace.stretch == stretch_after(slots)
    invariant pace.has_eaten == slots.any(slot => slot.has_lunch())
    invariant pace.now == day.start + teaching + breaks and pace == pace_after(lesson[..at], day)

    pause = pace.pause_due(section.minutes, day)
    pause_minutes = pause?.minutes else 0
    slots.push(Slot { pause, start: pace.now + pause_minutes, minutes: section.minutes })
    teaching += section.minutes
    breaks += pause_minutes
    pace = pace.after(section.minutes, day)
  }

  Timetable { slots, start: day.start, teaching, breaks, length: teaching + breaks }
}

// How the learners are doing, which is all that the rest of the timetable depends on. `stretch` is
// the minutes of teaching since their last pause, and is 0 only until the first section.
pub type Pace { pub readonly now: Int, has_eaten: Bool, pub readonly stretch: Int }
  claim @stretch >= 0

pub fn Pace.new(day: Day) -> Pace { Pace { now: day.start, has_eaten: false, stretch: 0 } }

// The pace at the end of one more section, and of any pause that comes before it.
pub fn Pace.after(self, minutes: Minutes, day: Day) -> Pace {
  pause = @pause_due(minutes, day)
    else return Pace { ..self, now: @now + minutes, stretch: @stretch + minutes }
  Pace {
    now: @now + pause.minutes + minutes,
    has_eaten: @has_eaten or pause.kind == :lunch,
    stretch: minutes,
  }
}

// Whether a lesson that ends at this pace has taught something, and ends within the day.
pub fn Pace.fits(self, day: Day) -> Bool { @stretch > 0 and @now <= day.end }

// No section, with its pause, takes more than two days, so the pace never overflows.
pub spec fn Pace.is_within(self, sections: Int) -> Bool {
  0 <= @stretch <= @now <= 2 * minutes_in_a_day * (sections + 1)
}

pub spec fn pace_after(lesson: [Section], day: Day) -> Pace {
  require lesson.size <= Size.max_items()
  claim (result.stretch == 0) == lesson.is_empty() and result.is_within(lesson.size)

  last = lesson.last() else return Pace(day)
  pace_after(lesson[..lesson.size - 1], day).after(last.minutes, day)
}

fn Pace.pause_due(self, minutes: Minutes, day: Day) -> Break? {
  if @stretch == 0 { return none }

  is_tired = @stretch + minutes > day.longest_stretch
  if day.lunch is some(lunch) and not @has_eaten and day.start < lunch.around < day.end {
    // Lunch goes now if waiting for the end of the next section would miss its time by more.
    next_chance = @now + minutes + (if is_tired { day.break_minutes } else { 0 })
    if lunch.around - @now <= next_chance - lunch.around {
      return Break { kind: :lunch, start: @now, minutes: lunch.minutes }
    }
  }

  if is_tired {
    Break { kind: :short_break, start: @now, minutes: day.break_minutes }
  } else {
    none
  }
}
