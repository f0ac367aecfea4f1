// Settling the differences, and putting the chosen sections in order.
part of merge

// What a step would do beyond what was asked: the sections that would have to come along, and
// those that would be left without something that they need.
pub data Effects { brings: List<Entry>, strands: List<Entry> }

// Settles the pair that has this entry. Whatever the kept sections need comes along.
pub fn Merge.choose(edit self, id: Int, choice: Choice) {
  claim @has_versions_of(old self)
  claim if (old self).pair_with(id) is some(row) {
    @has_settled(row, row.kept_by(choice), old self)
      and @has_supplied(row, row.kept_by(choice), old self)
  } else {
    identical(self, old self)
  }

  row = copy (@pair_with(id) else return)
  kept = row.kept_by(choice)
  spec before = self
  @settle(row, kept)
  spec settled = self
  @supply_all(kept)
  proof settling_then_growing(self, settled, before, row, kept)
}

// Whether the choice was made, and no other was undone or made for the instructors.
spec fn Merge.has_settled(self, row: Pair, kept: [Entry], before: Merge) -> Bool {
  (every entry in kept { @lesson().has(entry) })
    and (every chosen in before.order { row.has(chosen) or @order.has(chosen) })
    and (if kept.is_empty() {
      @lesson() == before.lesson().filter(entry => not row.has(entry.id))
    })
    and every at, was in before.pairs {
      if was == row {
        @pairs[at].is_settled
      } else {
        @pairs[at].is_open() == was.is_open() or @order.any(chosen => was.has(chosen))
      }
    }
}

// Whether what's kept, and what came with it, has all that it needs ahead of it, if the two
// versions can provide that. All else that's new, or is a rival of what's kept, is there for its
// sake.
spec fn Merge.has_supplied(self, row: Pair, kept: [Entry], before: Merge) -> Bool {
  if every wanted in kept { can_follow(wanted, before.options()) } {
    every entry in @lesson() {
      if row.has(entry.id) or not before.order.has(entry.id) {
        lacks_nothing(@lesson(), entry)
          and (kept.has(entry) or any wanted in kept {
            not can_follow(wanted, @lesson().filter(other => other != entry))
          })
      }
    }
  }
}

// Leaves just the `kept` entries of this pair in the lesson.
fn Merge.settle(edit self, row: Pair, kept: [Entry]) {
  proved require @pairs.has(row) and every entry in kept { row.has_option(entry) }
  claim @has_versions_of(old self)
  claim every id: Int {
    @order.has(id)
      == if row.has(id) { kept.any(entry => entry.id == id) } else { (old @order).has(id) }
  }

  claim every at, was in old @pairs {
    if was == row { @pairs[at].is_settled } else { @pairs[at].is_open() == was.is_open() }
  }

  claim if kept.is_empty() {
    @lesson() == (old self).lesson().filter(entry => not row.has(entry.id))
  }

  // The new section goes in before the old one comes out, so that it takes the old one's place.
  @mark_settled(row.first().id)
  @bring(kept)
  dropped = row.entries().filter(entry => not kept.has(entry)).map(entry => entry.id)
  spec before = self
  @leave_out(dropped)
  prove if kept.is_empty() {
    @lesson() == (old self).lesson().filter(entry => not row.has(entry.id))
  } by {
    same_ids_same_entries(before, old self, before.lesson(), (old self).lesson())
    prove every id: Int { dropped.has(id) == row.has(id) }
    filter_same(before.lesson(), entry => not dropped.has(entry.id), entry => not row.has(entry.id))
  }
}

fn Merge.supply_all(edit self, kept: [Entry]) {
  proved require every entry in kept { @holds(entry) and @order.has(entry.id) }
  claim @has_grown_for(kept, old self)

  if kept.is_empty() { return }

  // Their needs are met together, since what comes for one may do for the other too.
  spec before = self
  wanted = jointly(kept)
  brought = @companions_of(wanted, @reserves_for_all(kept))
  @bring(brought)
  @put_closing_last()
  @arrange()
  proof same_versions_same_entries(self, before)
  proof companions_carry_over(brought, wanted, before.lesson() + brought, @lesson())
  proof following_jointly(kept, wanted, before.options())
  proof companions_serve_each(kept, wanted, brought, @lesson())
}

// One entry that needs all that these do.
fn jointly(entries: [Entry]) -> Entry {
  proved require not entries.is_empty()
  claim result.section.needs == entries.flat_map(entry => entry.section.needs)

  Entry { ..entries[0], section: Section.needing_all(sections_of(entries)) }
}

// Whether the lesson has only gained companions for the `kept` entries, and is arranged for them.
spec fn Merge.has_grown_for(self, kept: [Entry], before: Merge) -> Bool {
  @has_versions_of(before)
    and (every chosen in before.order { @order.has(chosen) })
    and (every at, row in @pairs {
      row == before.pairs[at] or @order.any(chosen => row.has(chosen))
    })
    and (if kept.is_empty() { identical(self, before) } else { is_arranged(@lesson()) })
    and if every wanted in kept { can_follow(wanted, before.options()) } {
      (every wanted in kept { can_follow(wanted, @lesson()) }) and every entry in @lesson() {
        if not before.order.has(entry.id) {
          can_follow(entry, @lesson()) and any wanted in kept {
            not can_follow(wanted, @lesson().filter(other => other != entry))
          }
        }
      }
    }
}

// Whether some of these entries, in some order, would give `wanted` all that it needs.
spec fn can_follow(wanted: Entry, entries: [Entry]) -> Bool {
  opaque

  can_prepare_for(entries.map(entry => entry.section), wanted.section)
}

spec fn lacks_nothing(lesson: [Entry], entry: Entry) -> Bool {
  lesson.has(entry) and every name in entry.section.needs { not lacks(lesson, entry.id, name) }
}

// Gives a chosen section what it needs, by bringing in other sections or by moving it after them.
pub fn Merge.supply(edit self, id: Int) {
  claim if (old self).is_chosen(id) and (old self).entry(id) is some(wanted) {
    @has_grown_for([wanted], old self)
  } else {
    identical(self, old self)
  }

  if not @is_chosen(id) { return }
  @supply_all([@entry(id) else return])
}

// Picks from the reserves, and prefers the earlier ones.
fn Merge.companions_of(self, wanted: Entry, reserves: [Entry]) -> List<Entry> {
  proved require @are_reserves(reserves)
  claim every entry in result { @has_option(entry) and not @order.has(entry.id) }
  claim if can_follow(wanted, @options()) { are_companions(result, wanted, @lesson() + result) }

  others = @lesson().filter(entry => entry != wanted)
  taken = ordering.companions(wanted.section, sections_of(others), sections_of(reserves))
  brought = taken.map(at => reserves[at])
  prove if can_follow(wanted, @options()) {
    are_companions(brought, wanted, @lesson() + brought)
  } by {
    more_entries_prepare_more(@options(), others + reserves, wanted)
    prove sections_of(others) + sections_of(reserves)
      == (others + reserves).map(entry => entry.section)
    companions_by_position(wanted, others, reserves, taken, brought)
    companions_carry_over(brought, wanted, others + brought, @lesson() + brought)
  }

  brought
}

// Adds entries to the lesson, which settles their pairs.
fn Merge.bring(edit self, entries: [Entry]) {
  proved require every entry in entries { @has_option(entry) }
  claim @has_versions_of(old self) and if entries.is_empty() { identical(self, old self) }
  claim every id: Int {
    @order.has(id) == ((old @order).has(id) or entries.any(entry => entry.id == id))
  }

  claim every at, row in @pairs {
    row == (old @pairs)[at] or entries.any(entry => row.has(entry.id))
  }

  for entry in entries {
    invariant @has_versions_of(old self)

    @mark_settled(entry.id)
    @place(entry.id)
  }
}

spec fn Merge.has_option(self, entry: Entry) -> Bool {
  any row in @pairs { row.has_option(entry) }
}

// Every entry of both versions, with a shared section just once.
spec fn Merge.options(self) -> [Entry] {
  opaque

  claim every entry: Entry { result.has(entry) == @has_option(entry) }

  @pairs.filter_map(row => row.left)
    + @pairs.filter_map(row => if row.is_shared() { none } else { row.right })
}

// The options that aren't in the lesson, best first. Those that the instructors have turned down
// come last, and otherwise a section goes best with the ones that it was written to follow.
fn Merge.reserves_for(self, wanted: Entry) -> List<Entry> {
  claim @are_reserves(result)

  options_in(@pairs).filter(entry => not @is_chosen(entry.id)).sorted_by(entry => {
    (@pair_with(entry.id)?.is_settled else false, entry.side != wanted.side, entry.position)
  })
}

// For several sections, the best are those that each would bring by itself.
fn Merge.reserves_for_all(self, kept: [Entry]) -> List<Entry> {
  proved require not kept.is_empty()
  claim @are_reserves(result)

  reserves = @reserves_for(kept[0])
  if kept.size == 1 { return reserves }
  favorites = kept.flat_map(wanted => @companions_of(wanted, @reserves_for(wanted)))
  reserves.sorted_by(entry => not favorites.has(entry))
}

spec fn Merge.are_reserves(self, entries: [Entry]) -> Bool {
  every entry: Entry {
    entries.has(entry) == (@has_option(entry) and not @order.has(entry.id))
  }
}

fn options_in(pairs: [Pair]) -> List<Entry> {
  claim every entry: Entry {
    result.has(entry) == any row in pairs { row.has_option(entry) }
  }

  pairs.flat_map(row => row.options())
}

fn Merge.mark_settled(edit self, id: Int) {
  claim identical(self, Merge { ..old self, pairs: @pairs }) and @pairs.size == old @pairs.size
  claim every at in 0..@pairs.size {
    row = (old @pairs)[at]
    @pairs[at] == Pair { ..row, is_settled: row.is_settled or row.has(id) }
  }

  if edit @pairs.first_where(row => row.has(id)) is some(row) { row.is_settled = true }
}

// Takes sections out of the lesson, and neither adds nor moves any other.
pub fn Merge.leave_out(edit self, ids: [Int]) {
  claim @lesson() == (old self).lesson().filter(entry => not ids.has(entry.id))
  claim every id: Int { @order.has(id) == ((old @order).has(id) and not ids.has(id)) }
  claim @has_versions_of(old self)
  claim every at, row in @pairs { row.is_open() == (old @pairs)[at].is_open() }

  spec before = self
  for id in ids {
    if @is_chosen(id) { @mark_settled(id) }
  }

  @order.retain(id => not ids.has(id))
  proof filtering_by_id(before.lesson(), before.order, ids)
  proof same_ids_same_entries(
    self,
    before,
    @lesson(),
    before.lesson().filter(entry => not ids.has(entry.id)),
  )
}

pub fn Merge.without(self, ids: [Int]) -> Merge {
  claim result.lesson() == @lesson().filter(entry => not ids.has(entry.id)) and result.day == @day
  claim result.review().open_differences == @review().open_differences

  var after = copy self
  after.leave_out(ids)
  after
}

// Settles every open pair as one instructor has it.
pub fn Merge.settle_rest(edit self, side: Side) {
  claim every row in @pairs { not row.is_open() }
  claim @has_versions_of(old self) and every chosen in old @order { @order.has(chosen) }
  claim every row in old @pairs {
    if row.is_open() and row.on(side) is some(entry) { @order.has(entry.id) }
  }

  // A rival that comes along settles its pair, so these are listed before anything is brought.
  entries = @open_entries(side)
  for done, entry in entries {
    invariant every earlier in entries[..done] { @order.has(earlier.id) }

    @bring([entry])
    @supply(entry.id)
  }

  // All that's still open is in the other version alone, and is left out.
  for edit row in @pairs {
    if row.is_open() { row.is_settled = true }
  }
}

pub fn Merge.open_entries(self, side: Side) -> List<Entry> {
  claim every entry: Entry {
    result.has(entry) == any row in @pairs { row.is_open() and row.on(side) == entry }
  }

  @entries(side).filter(entry => @is_open(entry.id))
}

// Puts the lesson in one version's order, as far as its needs allow.
pub fn Merge.follow(edit self, side: Side) {
  claim every id: Int { @is_chosen(id) == (old self).is_chosen(id) }
  claim is_arranged(@lesson())

  @lead = side
  @pairs = outline(@pairs, side)
  @order = chosen_in(@pairs, @order)
  @resume_putting_closing_last()
  @arrange()
}

fn chosen_in(pairs: [Pair], order: [Int]) -> List<Int> {
  claim has_no_repeats(result)
  claim every id: Int {
    result.has(id) == (order.has(id) and pairs.any(row => row.has(id)))
  }

  var chosen = List<Int>()
  for row in pairs {
    for entry in row.entries() {
      if order.has(entry.id) { chosen.push_unique(entry.id) }
    }
  }

  chosen
}

// Moves a section by hand, to the end if there's no `before`. The review reports any harm done.
pub fn Merge.move(edit self, id: Int, before: Int?) {
  claim identical(self, Merge { ..old self, order: @order, was_dragged: @was_dragged })
  claim is_permutation(@order, old @order)

  @order.remove(@order.find(id) else return)
  @order.insert(@order.find_where(other => other == before) else @order.size, id)
  @stop_putting_closing_last()
}

// It's none while the pair is open. A shared section that's kept counts as `both`.
pub fn Merge.choice_in(self, row: Pair) -> Choice? {
  if row.is_open() { return none }

  match row.options().filter(entry => @is_chosen(entry.id)) {
    [] => Choice.neither
    [entry] if not row.is_shared() => Choice.only(entry.side)
    else => Choice.both
  }
}

// The effects are found by taking the step on a copy, so they can't differ from what it does.
pub fn Merge.effects_of(self, id: Int, choice: Choice) -> Effects {
  claim if @pair_with(id) is some(row) {
    result.describes(self, @with_choice(id, choice), row.kept_by(choice))
  }

  @effects_in(@with_choice(id, choice), @pair_with(id)?.kept_by(choice) else [])
}

fn Merge.with_choice(self, id: Int, choice: Choice) -> Merge {
  var after = copy self
  after.choose(id, choice)
  after
}

// Whether these are just the sections that a step adds unasked, and just those that it leaves
// without something that they had.
spec fn Effects.describes(self, before: Merge, after: Merge, asked_for: [Entry]) -> Bool {
  every entry: Entry {
    @brings.has(entry)
        == (after.lesson().has(entry)
          and not before.order.has(entry.id)
          and not asked_for.has(entry))
      and @strands.has(entry)
        == (after.lesson().has(entry)
          and before.order.has(entry.id)
          and any name in entry.section.needs {
            lacks(after.lesson(), entry.id, name) and not lacks(before.lesson(), entry.id, name)
          })
  }
}

pub fn Merge.effects_in(self, after: Merge, asked_for: [Entry]) -> Effects {
  claim result.describes(self, after, asked_for)

  (had, lesson) = (@unmet_needs(), after.lesson())
  lost = after.unmet_needs().filter(need => @is_chosen(need.0) and not had.has(need))
  Effects {
    brings: lesson.filter(entry => not @is_chosen(entry.id) and not asked_for.has(entry)),
    strands: lesson.filter(entry => lost.any(need => need.0 == entry.id)),
  }
}

// The sections that would be stranded if this one were left out.
pub fn Merge.dependents(self, id: Int) -> List<Entry> { @effects_in(@without([id]), []).strands }

// Each is an entry's id, and the key of what it lacks.
internal fn Merge.unmet_needs(self) -> List<(Int, Text)> {
  claim every need: (Int, Text) { result.has(need) == lacks(@lesson(), need.0, need.1) }

  lesson = @lesson()
  needs.gaps(sections_of(lesson)).map(gap => (lesson[gap.position].id, gap.name))
}
