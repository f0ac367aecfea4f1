// The verdict on a merged lesson. The page takes the word "ready" from here and nowhere else.
import ./day { Day }
import ./needs { Gap, is_gap, is_in_teaching_order }
import ./section { Section }
import ./timetable { Timetable }

pub type Review {
  pub readonly lesson: List<Section>,
  pub readonly day: Day,
  pub readonly open_differences: Int,
  pub readonly timetable: Timetable,
  pub readonly gaps: List<Gap>,
}
  claim @gaps.is_empty() == is_in_teaching_order(@lesson)
  claim every gap: Gap { @gaps.has(gap) == is_gap(@lesson, gap.position, gap.name) }
  claim @timetable.start == @day.start and @timetable.slots.size == @lesson.size
  claim every at in 0..@lesson.size { @timetable.slots[at].minutes == @lesson[at].minutes }
  claim @timetable.is_for(@lesson, @day)

pub fn Review.new(take lesson: List<Section>, day: Day, open_differences: Int) -> Review {
  claim result.lesson == lesson and result.day == day
  claim result.open_differences == open_differences
  claim result.timetable == timetable.plan(lesson, day)

  (planned, gaps) = (timetable.plan(lesson, day), needs.gaps(lesson))
  Review { lesson, day, open_differences, timetable: planned, gaps }
}

// It's negative if the lesson runs over.
pub fn Review.spare_minutes(self) -> Int {
  claim result
    == @day.end - @day.start - @lesson.sum(section => section.minutes) - @timetable.breaks

  @day.end - @timetable.end()
}

pub fn Review.is_ready(self) -> Bool {
  claim result
    == (@open_differences == 0
      and not @lesson.is_empty()
      and is_in_teaching_order(@lesson)
      and @timetable.length <= @day.end - @day.start)

  // The harms: learners meet something that they haven't been given, or are kept past the end.
  claim if result {
    every at in 0..@lesson.size {
      every name in @lesson[at].needs { @lesson[..at].any(earlier => earlier.provides.has(name)) }
    }
  }

  claim if result and @timetable.slots.last() is some(last) { last.end() <= @day.end }

  @open_differences == 0 and not @lesson.is_empty() and @gaps.is_empty() and @spare_minutes() >= 0
}
