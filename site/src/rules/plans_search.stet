// Finding the very best plan, by keeping or cutting each section in turn.
part of plans

fn best_plan(lesson: [Section], day: Day, aim: Aim) -> List<Int>? {
  proved require is_in_teaching_order(lesson)
  claim if result is some(taken) { is_plan(lesson, taken, day, aim) }
  claim is_unbeaten(lesson, result, day, aim)

  search = Search { lesson, day, aim, ties: ties_in(lesson) }
  search.best_from(0, Draft(lesson.size), Pace(day), none)?.taken()
}

// The sections that have been cut so far, and what that costs.
data Draft { is_cut: List<Bool>, cost: Cost }

fn Draft.new(size: Size) -> Draft { Draft { is_cut: List.filled(size, false), cost: (0, 0, 0) } }

fn Draft.taken(self) -> List<Int> { positions_before(@is_cut.size).filter(at => @is_cut[at]) }

// How a section is tied to the others. It's all by position, so that a search compares no names.
data Ties {
  // For each of its needs that cuts could leave unmet, the earlier sections that provide it.
  providers: List<List<Int>>,
  // For each of its ideas, all the sections that teach it.
  teachers: List<List<Int>>,
  // The minutes of the essential sections, from this one on.
  fixed_minutes: Int,
}

fn ties_in(lesson: [Section]) -> List<Ties> {
  (ideas, optional) = (ideas_in(lesson), optional_sections(lesson))
  List.filled_by(lesson.size, at => Ties {
    providers: lesson[at].needs
      .map(name => providers_of(lesson, name, at))
      .filter(group => group.all(earlier => not lesson[earlier].is_essential)),
    teachers: ideas
      .filter(name => lesson[at].provides.has(name))
      .map(name => providers_of(lesson, name, lesson.size)),
    fixed_minutes: fixed_minutes(lesson, optional, at),
  })
}

fn providers_of(lesson: [Section], name: Text, end: Size) -> List<Int> {
  positions_before(end).filter(at => lesson[at].provides.has(name))
}

fn is_gone(group: [Int], is_cut: [Bool]) -> Bool { group.all(at => is_cut[at]) }

type Search { lesson: [Section], day: Day, aim: Aim, ties: [Ties] }

fn Search.is_short(self, draft: Draft, at: Int) -> Bool {
  @ties[at].providers.any(group => is_gone(group, draft.is_cut))
}

fn Search.cut(self, draft: Draft, at: Int) -> Draft {
  var is_cut = copy draft.is_cut
  is_cut[at] = true
  (ideas, practice, minutes) = draft.cost
  cost = (
    ideas + @ties[at].teachers.count(group => is_gone(group, is_cut)),
    practice + practice_minutes(@lesson[at]),
    minutes + @lesson[at].minutes,
  )
  Draft { is_cut, cost }
}

// The best plan that does as `draft` does with the sections before `at`, if it costs less than
// `to_beat`. Each level adds a minute or cuts a section, so the day's length limits the depth.
fn Search.best_from(self, at: Int, draft: Draft, pace: Pace, to_beat: Cost?) -> Draft? {
  if to_beat is some(limit) and draft.cost >= limit { return none }
  if at == @lesson.size {
    return if pace.stretch > 0 and pace.now <= @day.end { copy draft } else { none }
  }

  if pace.now + @ties[at].fixed_minutes > @day.end { return none }

  (section, is_short) = (@lesson[at], @is_short(draft, at))
  kept = if is_short {
    none
  } else {
    @best_from(at + 1, draft, pace.after(section.minutes, @day), to_beat)
  }

  if section.is_essential or (@aim == :practice and section.is_exercise and not is_short) {
    return kept
  }

  // Cutting the section has to cost less than keeping it, so a tie keeps the earliest.
  @best_from(at + 1, @cut(draft, at), pace, kept?.cost else to_beat) else kept
}
