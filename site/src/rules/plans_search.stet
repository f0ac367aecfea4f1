// Finding the very best plan, by keeping or cutting each section in turn.
part of plans

fn best_plan(lesson: [Section], day: Day, aim: Aim) -> List<Int>? {
  proved require is_in_teaching_order(lesson)
  claim if result is some(taken) { is_plan(lesson, taken, day, aim) }
  claim is_unbeaten(lesson, result, day, aim)

  search = Search { lesson, day, aim, ties: ties_in(lesson) }
  uncut = Selection(lesson.size)
  proof no_cuts_cost_nothing(lesson, uncut.cuts())
  search.best_from(0, uncut, Pace(day), none)?.taken()
}

// What some cuts cost. The fields count in this order.
data Cost { ideas_lost: Int = 0, practice_minutes: Int = 0, minutes: Int = 0 }

Cost is Ordered

// The same figures, in the form that `cost_of` gives.
spec fn Cost.figures(self) -> (Int, Int, Int) { (@ideas_lost, @practice_minutes, @minutes) }

// The sections that have been cut so far, and what that costs. The lesser of two is the better
// plan: it's cheaper, or else it keeps the earliest section on which they differ.
data Selection { cost: Cost, is_cut: List<Bool> }

Selection is Ordered

fn Selection.new(size: Size) -> Selection {
  Selection { cost: Cost {}, is_cut: List.filled(size, false) }
}

spec fn Selection.cuts(self) -> [Int] {
  opaque

  claim result.all_distinct(at => at) and result.size <= @is_cut.size
  claim every at: Int { result.has(at) == (0 <= at < @is_cut.size and @is_cut[at]) }

  range_list(0, @is_cut.size).filter(at => @is_cut[at])
}

spec fn Selection.is_of(self, lesson: [Section]) -> Bool {
  @is_cut.size == lesson.size
    and @cost.figures() == cost_of(lesson, @cuts())
    and every at in 0..lesson.size { not (@is_cut[at] and lesson[at].is_essential) }
}

fn Selection.taken(self) -> List<Int> {
  claim result == @cuts()

  positions_before(@is_cut.size).filter(at => @is_cut[at])
}

// How a section is tied to the others. It's all by position, so that a search compares no names.
data Ties {
  // For each of its needs that cuts could leave unmet, the earlier sections that provide it.
  providers: List<List<Int>>,
  // For each of its ideas, all the sections that teach it.
  teachers: List<List<Int>>,
  // The minutes of the essential sections, from this one on.
  fixed_minutes: Int,
}

spec fn providing(lesson: [Section], name: Text, end: Int) -> [Int] {
  require 0 <= end <= lesson.size
  claim every at in result { 0 <= at < end }

  range_list(0, end).filter(at => lesson[at].provides.has(name))
}

spec fn Ties.are_for(self, lesson: [Section], at: Int) -> Bool {
  require 0 <= at < lesson.size

  @fixed_minutes == essential_minutes(lesson, at)
    and (every group in @teachers {
      every teacher in group { 0 <= teacher < lesson.size }
    })
    and @providers == lesson[at].needs
      .filter(name => not is_assured(lesson, name, at))
      .map(name => providing(lesson, name, at))
    and @teachers == ideas_in(lesson)
      .filter(name => lesson[at].provides.has(name))
      .map(name => providing(lesson, name, lesson.size))
}

fn ties_in(lesson: [Section]) -> List<Ties> {
  claim result.size == lesson.size and every at, ties in result { ties.are_for(lesson, at) }

  ideas = ideas_in(lesson)
  List.filled_by(lesson.size, at => Ties(lesson, ideas, at))
}

fn Ties.new(lesson: [Section], ideas: [Text], at: Size) -> Ties {
  proved require at < lesson.size and ideas == ideas_in(lesson)
  claim result.are_for(lesson, at)

  Ties {
    providers: lesson[at].needs
      .filter(name => not is_assured(lesson, name, at))
      .map(name => providers_of(lesson, name, at)),
    teachers: ideas
      .filter(name => lesson[at].provides.has(name))
      .map(name => providers_of(lesson, name, lesson.size)),
    fixed_minutes: lesson[at..].sum(later => if later.is_essential {
      Int(later.minutes)
    } else {
      0
    }),
  }
}

fn providers_of(lesson: [Section], name: Text, end: Size) -> List<Int> {
  require end <= lesson.size
  claim result == providing(lesson, name, end)

  positions_before(end).filter(at => lesson[at].provides.has(name))
}

fn is_assured(lesson: [Section], name: Text, end: Int) -> Bool {
  require 0 <= end <= lesson.size

  lesson[..end].any(earlier => earlier.is_essential and earlier.provides.has(name))
}

fn is_gone(group: [Int], is_cut: [Bool]) -> Bool {
  proved require every at in group { 0 <= at < is_cut.size }
  claim never panics
  claim result == every at in group { is_cut[at] }

  group.all(at => is_cut[at])
}

type Search { lesson: [Section], day: Day, aim: Aim, ties: [Ties] }
  claim @ties.size == @lesson.size and every at, tied in @ties { tied.are_for(@lesson, at) }

fn Search.leaves_short(self, selection: Selection, at: Int) -> Bool {
  require 0 <= at < @lesson.size and selection.is_cut.size == @lesson.size
  claim if is_in_teaching_order(@lesson) and selection.is_of(@lesson) {
    result == is_left_short(@lesson, selection.cuts(), at)
  } by {
    providers_are_checked(@lesson, @ties[at], selection, at)
  }

  @ties[at].providers.any(group => is_gone(group, selection.is_cut))
}

fn Search.cut(self, selection: Selection, at: Int) -> Selection {
  require 0 <= at < @lesson.size and selection.is_cut.size == @lesson.size
  claim is_one_more(result.cuts(), selection.cuts(), at)
  claim if selection.is_of(@lesson) and not selection.is_cut[at] and not @lesson[at].is_essential {
    result.is_of(@lesson)
  } by {
    cost_of_one_more(@lesson, selection.cuts(), result.cuts(), at)
    teachers_are_counted(@lesson, @ties[at], result, at)
  }

  var is_cut = copy selection.is_cut
  is_cut[at] = true
  cost = Cost {
    ideas_lost: selection.cost.ideas_lost
      + @ties[at].teachers.count(group => is_gone(group, is_cut)),
    practice_minutes: selection.cost.practice_minutes + practice_minutes(@lesson[at]),
    minutes: selection.cost.minutes + @lesson[at].minutes,
  }

  Selection { cost, is_cut }
}

// Whether the cuts keep to a plan's rules as far as `end`, and go no further.
spec fn has_reached(lesson: [Section], taken: [Int], end: Int, aim: Aim) -> Bool {
  require 0 <= end <= lesson.size

  (every at in taken { 0 <= at < end })
    and every at in 0..end { is_fair_to(lesson, taken, at, aim) }
}

spec fn is_fair_to(lesson: [Section], taken: [Int], at: Int, aim: Aim) -> Bool {
  require 0 <= at < lesson.size

  if not taken.has(at) { return not is_left_short(lesson, taken, at) }
  not lesson[at].is_essential
    and if aim == :practice and lesson[at].is_exercise { is_left_short(lesson, taken, at) }
}

// The best plan that does as `selection` does with the sections before `at`, if it costs less than
// `to_beat`. Each level adds a minute or cuts a section, so the day's length limits the depth.
fn Search.best_from(self, at: Int, selection: Selection, pace: Pace, to_beat: Cost?) -> Selection? {
  proved require is_in_teaching_order(@lesson) and 0 <= at <= @lesson.size
  proved require selection.is_of(@lesson) and has_reached(@lesson, selection.cuts(), at, @aim)
  proved require pace == pace_without(@lesson, selection.cuts(), at, @day)
  claim if result is some(best) {
    best.is_of(@lesson)
      and is_plan(@lesson, best.cuts(), @day, @aim)
      and agree_before(best.cuts(), selection.cuts(), at)
      and if to_beat is some(limit) { best.cost < limit }
  }

  claim every other: List<Int> {
    if is_plan(@lesson, other, @day, @aim) and agree_before(other, selection.cuts(), at) {
      match result {
        some(best) => not is_better(@lesson, other, best.cuts())
        none => to_beat is some(limit) and cost_of(@lesson, other) >= limit.figures()
      }
    }
  }

  proof what_follows_from(@lesson, selection.cuts(), at, @day, @aim)
  if to_beat is some(limit) and selection.cost >= limit { return none }
  if at == @lesson.size {
    return if pace.fits(@day) { copy selection } else { none }
  }

  if pace.now + @ties[at].fixed_minutes > @day.end { return none }

  (section, lacks_a_need) = (@lesson[at], @leaves_short(selection, at))
  kept = if lacks_a_need {
    none
  } else {
    @best_from(at + 1, selection, pace.after(section.minutes, @day), to_beat)
  }

  if section.is_essential or (@aim == :practice and section.is_exercise and not lacks_a_need) {
    return kept
  }

  // Cutting the section has to cost less than keeping it, so a tie keeps the earliest.
  more = @cut(selection, at)
  proof a_cut_changes_nothing_before_it(@lesson, selection.cuts(), more.cuts(), at, @day, @aim)
  @best_from(at + 1, more, pace, kept?.cost else to_beat) else kept
}
