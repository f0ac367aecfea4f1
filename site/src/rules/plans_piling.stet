// Finding a good plan, where there are too many sections to try everything.
part of plans

// More piles find slightly better plans, and take longer in proportion.
const most_piles = 400

fn good_plans(lesson: [Section], day: Day) -> Plans {
  claim every aim: Aim {
    if result.keeping(aim) is some(taken) { is_lean_plan(lesson, taken, day, aim) }
  }

  claim if result.topics is none { cuts.cannot_fit(lesson, cuts.safe_cuts(lesson), day) }
  claim if result.topics is none { result.practice is none }

  ties = ties_in(lesson)
  starts = optional_sections(lesson)
  for_topics = Search { lesson, day, aim: :topics, ties }
  for_practice = Search { lesson, day, aim: :practice, ties }
  var proposals = for_topics.propose(starts) + for_practice.propose(starts)
  if for_topics.best_among(proposals) is none and cuts.cuts_to_fit(lesson, day) is some(safe) {
    proof safe_cuts_make_a_plan(lesson, safe, day)
    proposals.push(safe)
  }

  // A plan that keeps the practice is a plan too, so the other one mustn't be worse.
  practice = for_practice.best_among(proposals)
  if practice is some(taken) { proposals.push(taken) }
  best = for_topics.best_among(proposals)
  is_both = best is some(taken) and allows(lesson, taken, day, :practice)
  Plans { topics: best, practice: if is_both { best } else { practice } }
}

// Piles up cuts from each end of the lesson.
fn Search.propose(self, starts: [Int]) -> List<List<Int>> {
  var proposals = List<List<Int>>()
  if @pile_up(starts) is some(taken) { proposals.push(taken) }
  if @pile_up(starts.reversed()) is some(taken) { proposals.push(taken) }
  proposals
}

// Piles topic cuts on each other, in the order of `starts`, until the day fits. Of the piles that
// save about the same time it goes on with only the cheapest. It's just a proposal, to be checked.
fn Search.pile_up(self, starts: [Int]) -> List<Int>? {
  band = 1 + @lesson.sum(section => section.minutes) / most_piles
  var cheapest = Map<Int, Selection>(), best: Selection? = none

  // In a very short day, only the pile that takes all that it can may fit.
  var deepest = Selection(@lesson.size)
  for start in starts {
    if @aim == :practice and @lesson[start].is_exercise { continue }
    for pile in cheapest.values() + [copy deepest, Selection(@lesson.size)] {
      more = @cut_topic(pile, start) else continue
      if more.cost.minutes > deepest.cost.minutes { deepest = copy more }
      if not more.beats(best) { continue }

      if cuts.pace_skipping(@lesson, @day, at => more.is_cut[at]).fits(@day) {
        best = more
      } else if more.beats(cheapest.get(more.cost.minutes / band)) {
        cheapest[more.cost.minutes / band] = more
      }
    }
  }

  best?.taken()
}

fn Selection.beats(self, rival: read Selection?) -> Bool { self < (rival else return true) }

// Returns none if that would take an essential section.
fn Search.cut_topic(self, take pile: Selection, start: Int) -> Selection? {
  for at in start..@lesson.size {
    if not pile.is_cut[at] and (at == start or @leaves_short(pile, at)) {
      if @lesson[at].is_essential { return none }
      pile = @cut(pile, at)
    }
  }

  pile
}

// The best of the proposals that are plans, once all that can be has been put back.
fn Search.best_among(self, proposals: [List<Int>]) -> List<Int>? {
  claim (result is none) == every taken in proposals { not is_plan(@lesson, taken, @day, @aim) }
  claim if result is some(taken) { is_lean_plan(@lesson, taken, @day, @aim) }

  var found = List<List<Int>>()
  for taken in proposals {
    if allows(@lesson, taken, @day, @aim) { found.push(put_back(@lesson, taken, @day, @aim)) }
  }

  found.min_by(taken => @select(taken))
}

fn Search.select(self, taken: [Int]) -> Selection {
  var selection = Selection(@lesson.size)
  for at in taken { selection = @cut(selection, at) }

  selection
}

// One section that's put back can save a break, or provide for another that has been tried already.
fn put_back(lesson: [Section], proposed: [Int], day: Day, aim: Aim) -> List<Int> {
  proved require is_plan(lesson, proposed, day, aim)
  claim is_lean_plan(lesson, result, day, aim)

  var taken: List<Int> = copy proposed
  loop {
    spared = taken.first_where(at => allows(lesson, all_but(taken, at), day, aim)) else return taken
    taken = all_but(taken, spared)
  }
}

fn all_but(taken: [Int], spared: Int) -> List<Int> { taken.filter(at => at != spared) }

fn allows(lesson: [Section], taken: [Int], day: Day, aim: Aim) -> Bool {
  claim result == is_plan(lesson, taken, day, aim)

  if not taken.all(at => 0 <= at < lesson.size and not lesson[at].is_essential) { return false }
  if Set.of(taken).size < taken.size or not cuts.fits_without(lesson, taken, day) { return false }

  for at, section in lesson {
    invariant every earlier in 0..at { is_fair_to(lesson, taken, earlier, aim) }

    lacks_a_need = topics.leaves_short(lesson, taken, at)
    if lacks_a_need and not taken.has(at) { return false }
    if aim == :practice and section.is_exercise and taken.has(at) and not lacks_a_need {
      return false
    }
  }

  true
}
