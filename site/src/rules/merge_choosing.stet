// Settling the differences, and putting the chosen sections in order.
part of merge

// What a step would do beyond what was asked: the sections that would have to come along, and
// those that would be left without something that they need.
pub data Effects { brings: List<Entry>, strands: List<Entry> }

// Settles the pair that has this entry. Whatever the kept sections need comes along.
pub fn Merge.choose(edit self, id: Int, choice: Choice) {
  row = copy (@pair_with(id) else return)
  kept = row.kept_by(choice).map(entry => entry.id)

  // The new section goes in before the old one comes out, so that it takes the old one's place.
  @mark_settled(id)
  for keeper in kept { @place(keeper) }
  @leave_out(row.entries().map(entry => entry.id).filter(other => not kept.has(other)))
  for keeper in kept { @supply(keeper) }
}

// Gives a chosen section what it needs, by bringing in other sections or by moving it after them.
pub fn Merge.supply(edit self, id: Int) {
  if not @is_chosen(id) { return }
  wanted = @entry(id) else return

  others = @lesson().filter(entry => entry.id != id)
  offers = @offers_for(wanted)
  for at in ordering.companions(wanted.section, sections_of(others), sections_of(offers)) {
    @mark_settled(offers[at].id)
    @place(offers[at].id)
  }

  @arrange()
}

spec fn Merge.offers(self, entry: Entry) -> Bool {
  any row in @pairs { row.has_option(entry) }
}

// The sections that aren't in the lesson, best first. Those that the instructors have turned down
// come last, and otherwise a section goes best with the ones that it was written to follow.
fn Merge.offers_for(self, wanted: Entry) -> List<Entry> {
  claim every entry: Entry {
    result.has(entry) == (@offers(entry) and not @order.has(entry.id))
  }

  options_in(@pairs).filter(entry => not @is_chosen(entry.id)).sorted_by(entry => {
    (@pair_with(entry.id)?.is_settled else false, entry.side != wanted.side, entry.position)
  })
}

fn options_in(pairs: [Pair]) -> List<Entry> {
  claim every entry: Entry {
    result.has(entry) == any row in pairs { row.has_option(entry) }
  }

  pairs.flat_map(row => row.options())
}

fn Merge.mark_settled(edit self, id: Int) {
  claim identical(self, Merge { ..old self, pairs: @pairs }) and @pairs.size == old @pairs.size
  claim every at in 0..@pairs.size {
    row = (old @pairs)[at]
    @pairs[at] == Pair { ..row, is_settled: row.is_settled or row.has(id) }
  }

  if edit @pairs.first_where(row => row.has(id)) is some(row) { row.is_settled = true }
}

// Takes sections out of the lesson, and neither adds nor moves any other.
pub fn Merge.leave_out(edit self, ids: [Int]) {
  claim @lesson() == (old self).lesson().filter(entry => not ids.has(entry.id))
  claim every id: Int { @order.has(id) == ((old @order).has(id) and not ids.has(id)) }
  claim @has_versions_of(old self)
  claim every at, row in @pairs { row.is_open() == (old @pairs)[at].is_open() }

  spec before = self
  for id in ids {
    invariant @has_versions_of(before) and @order == before.order
    invariant every at, row in @pairs { row.is_open() == before.pairs[at].is_open() }

    if @is_chosen(id) { @mark_settled(id) }
  }

  @order.retain(id => not ids.has(id))
  proof filtering_by_id(before.lesson(), before.order, ids)
  proof same_ids_same_entries(
    self,
    before,
    @lesson(),
    before.lesson().filter(entry => not ids.has(entry.id)),
  )
}

pub fn Merge.without(self, ids: [Int]) -> Merge {
  claim result.lesson() == @lesson().filter(entry => not ids.has(entry.id)) and result.day == @day
  claim result.review().open_differences == @review().open_differences

  var after = copy self
  after.leave_out(ids)
  after
}

// Settles every open pair as one instructor has it.
pub fn Merge.settle_rest(edit self, side: Side) {
  for entry in @entries(side) + @singles(side.other()) {
    if @is_open(entry.id) { @choose(entry.id, :only(side)) }
  }
}

// Puts the lesson in one version's order, as far as its needs allow.
pub fn Merge.follow(edit self, side: Side) {
  claim every id: Int { @is_chosen(id) == (old self).is_chosen(id) }

  @lead = side
  @pairs = outline(@pairs, side)
  @order = chosen_in(@pairs, @order)
  @arrange()
}

fn chosen_in(pairs: [Pair], order: [Int]) -> List<Int> {
  claim has_no_repeats(result)
  claim every id: Int {
    result.has(id) == (order.has(id) and pairs.any(row => row.has(id)))
  }

  var chosen = List<Int>()
  for row in pairs {
    for entry in row.entries() {
      if order.has(entry.id) { chosen.push_unique(entry.id) }
    }
  }

  chosen
}

// Moves a section by hand, to the end if there's no `before`. The review reports any harm done.
pub fn Merge.move(edit self, id: Int, before: Int?) {
  claim identical(self, Merge { ..old self, order: @order })
  claim is_permutation(@order, old @order)

  @order.remove(@order.find(id) else return)
  @order.insert(@order.find_where(other => other == before) else @order.size, id)
}

// It's none while the pair is open. A shared section that's kept counts as `both`.
pub fn Merge.choice_in(self, row: Pair) -> Choice? {
  if row.is_open() { return none }

  match row.options().filter(entry => @is_chosen(entry.id)) {
    [] => Choice.neither
    [entry] if not row.is_shared() => Choice.only(entry.side)
    else => Choice.both
  }
}

// The effects are found by taking the step on a copy, so they can't differ from what it does.
pub fn Merge.effects_of(self, id: Int, choice: Choice) -> Effects {
  var after = copy self
  after.choose(id, choice)
  @effects_in(after, @pair_with(id)?.kept_by(choice) else [])
}

pub fn Merge.effects_in(self, after: Merge, asked_for: [Entry]) -> Effects {
  (had, lesson) = (@unmet_needs(), after.lesson())
  lost = after.unmet_needs().filter(need => @is_chosen(need.0) and not had.has(need))
  Effects {
    brings: lesson.filter(entry => not @is_chosen(entry.id) and not asked_for.has(entry)),
    strands: lesson.filter(entry => lost.any(need => need.0 == entry.id)),
  }
}

// The sections that would be stranded if this one were left out.
pub fn Merge.dependents(self, id: Int) -> List<Entry> { @effects_in(@without([id]), []).strands }

// Each is an entry's id, and the name that it lacks.
pub fn Merge.unmet_needs(self) -> List<(Int, Text)> {
  claim every need: (Int, Text) { result.has(need) == lacks(@lesson(), need.0, need.1) }

  lesson = @lesson()
  needs.gaps(sections_of(lesson)).map(gap => (lesson[gap.position].id, gap.name))
}
