import ./day { Lunch, clock_text }
import ./helpers { Sketch, lesson_of, section_of }

fn outline(lengths: [Minutes], day: Day) -> List<Text> {
  var lines = List<Text>()
  for slot in plan(lengths.map(minutes => section_of("Part", minutes)), day).slots {
    if slot.pause is some(pause) { lines.push("{clock_text(pause.start)} {pause.kind.name}") }
    lines.push(clock_text(slot.start))
  }

  lines
}

test "a break comes only when the next section would make the stretch too long" {
  expect outline([45, 45], Day {}) == ["09:00", "09:45"]
  expect outline([45, 46], Day {}) == ["09:00", "09:45 short_break", "10:00"]
}

test "a section that's longer than a stretch is left whole, and the day opens with it" {
  expect outline([120, 10], Day {}) == ["09:00", "11:00 short_break", "11:15"]
}

test "lunch takes the gap that's nearest its time, and comes once" {
  day = Day { start: 11 * 60 }
  expect outline([50, 30, 30], day) == ["11:00", "11:50 lunch", "12:35", "13:05"]
  expect outline([40, 30, 30], day) == ["11:00", "11:40", "12:10 lunch", "12:55"]
}

test "a day that lunchtime falls outside has no lunch" {
  expect outline([30, 30], Day { start: 13 * 60 }) == ["13:00", "13:30"]
  expect outline([55, 5], Day { start: 11 * 60, end: 12 * 60 }) == ["11:00", "11:55"]
}

test "the length is the teaching and the breaks" {
  timetable = plan([60, 60, 60, 30].map(minutes => section_of("Part", minutes)), Day {})
  expect (timetable.teaching, timetable.breaks, timetable.length) == (210, 75, 285)
  expect plan([], Day {}).length == 0
}

test "nobody sits through too long a stretch" (sketches: List<Sketch>, day: Day) {
  slots = plan(lesson_of(sketches), day).slots
  var stretch = 0
  for slot in slots {
    if slot.pause is not none { stretch = 0 }
    expect stretch == 0 or stretch + slot.minutes <= day.longest_stretch
    stretch += slot.minutes
  }

  expect slots.first()?.pause is none
  expect slots.count(slot => slot.pause?.kind == :lunch) <= 1
}
