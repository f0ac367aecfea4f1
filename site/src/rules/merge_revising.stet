// Changes to the versions themselves, and to how they're paired. Each is made on a copy of the
// pairs, which `adopt` then takes in, so that the lesson is never out of step with them.
part of merge

// Replaces one side's version. A section that keeps its title keeps its partner, and if nothing
// else about it has changed, what was chosen stands.
pub fn Merge.revise(edit self, side: Side, revised: Version) {
  claim are_copies_paired(@pairs)

  heading = Heading { title: revised.title, instructor: revised.instructor }
  if side == :left { @left = heading } else { @right = heading }

  before = @entries(side)
  originals = pairing.originals(sections_of(before), revised.sections)
  var pairs = copy @pairs, added = List<Int>()
  for position, listed in revised.sections {
    invariant are_well_formed(pairs, @next_id + added.size)

    if originals[position] is some(at) {
      replace_section(edit pairs, before[at].id, position, listed)
    } else {
      id = @next_id + added.size
      pairs.push(Pair.of(Entry { id, side, position, section: listed }))
      added.push(id)
    }
  }

  @next_id += added.size
  for at, entry in before {
    invariant are_well_formed(pairs, @next_id)

    if not originals.has(at) { detach(edit pairs, entry.id) }
  }

  pair_up(edit pairs, added, side)
  @adopt(pairs)
}

// Changes one section, and leaves what was chosen alone. A shared one changes in both versions.
pub fn Merge.rewrite(edit self, id: Int, rewritten: Section) {
  var pairs = copy @pairs
  edit row = pairs.first_where(listed => listed.has(id)) else return
  is_shared = row.is_shared()
  if edit row.left is some(entry) and (is_shared or entry.id == id) {
    entry.section = copy rewritten
  }

  if edit row.right is some(entry) and (is_shared or entry.id == id) {
    entry.section = copy rewritten
  }

  @adopt(pairs)
}

fn replace_section(edit pairs: List<Pair>, id: Int, position: Int, revised: Section) {
  claim every next_id: Int {
    if are_well_formed(old pairs, next_id) { are_well_formed(pairs, next_id) }
  }

  edit row = pairs.first_where(listed => listed.has(id)) else return
  before = row.entries().first_where(entry => entry.id == id) else return
  if not before.section.is_same_as(revised) { row.is_settled = false }
  row.put(Entry { ..before, position, section: revised })
}

// Takes an entry out of its pair, and leaves any partner by itself, to be settled again.
fn detach(edit pairs: List<Pair>, id: Int) {
  claim every next_id: Int {
    if are_well_formed(old pairs, next_id) {
      are_well_formed(pairs, next_id) and not pairs.any(row => row.has(id))
    }
  }

  claim every row in pairs {
    every other: Int {
      if row.has(other) { (old pairs).any(before => before.has(other)) }
    }
  }

  at = pairs.find_where(row => row.has(id)) else return
  row = pairs.remove(at)
  if row.entries().first_where(entry => entry.id != id) is some(partner) {
    pairs.push(Pair.of(partner))
  }
}

// Pairs two entries, and leaves any partners that they had by themselves.
fn bind(edit pairs: List<Pair>, take entry: Entry, take partner: Entry) {
  detach(edit pairs, entry.id)
  detach(edit pairs, partner.id)
  pairs.push(Pair.of(entry, partner: partner))
}

// Pairs each of the `added` entries with a related single from the other side, if there is one.
fn pair_up(edit pairs: List<Pair>, added: [Int], side: Side) {
  (own, others) = (entries_in(pairs, side), entries_in(pairs, side.other()))
  free = singles_in(pairs, side.other()).map(entry => entry.id)
  matches = pairing.related(sections_of(own), sections_of(others), (i, j) => {
    added.has(own[i].id) and free.has(others[j].id)
  })

  for (i, j) in matches { bind(edit pairs, own[i], others[j]) }
}

pub fn Merge.singles(self, side: Side) -> List<Entry> { singles_in(@pairs, side) }

fn singles_in(pairs: [Pair], side: Side) -> List<Entry> {
  claim every entry: Entry {
    result.has(entry) == any row in pairs { row.is_single() and row.on(side) == entry }
  }

  pairs.filter(row => row.is_single()).filter_map(row => row.on(side))
}

// Takes in changed pairs. Open ones go out of the lesson, and shared ones come in.
fn Merge.adopt(edit self, changed: [Pair]) {
  proved require are_well_formed(changed, @next_id)

  pairs = outline(changed, @lead)

  // A chosen section that has become a shared one keeps its place, under the id that stands for it.
  var order = List<Int>()
  for id in @order {
    row = pairs.first_where(listed => listed.has(id)) else continue
    if not row.is_open() {
      order.push_unique(if row.is_shared() { row.first().id } else { id })
    }
  }

  @pairs = pairs
  @order = order
  unasked = @pairs.filter(row => row.is_shared() and not row.is_settled)
  for row in unasked { @place(row.first().id) }
}

// Says that two singles from opposite sides are takes on the same thing.
pub fn Merge.join(edit self, id: Int, other_id: Int) {
  entry = @entry(id) else return
  partner = @singles(entry.side.other()).first_where(single => single.id == other_id) else return
  if not @singles(entry.side).has(entry) { return }

  var pairs = copy @pairs
  bind(edit pairs, entry, partner)
  @adopt(pairs)
}

// Says that the two sections of a pair aren't related after all.
pub fn Merge.split(edit self, id: Int) {
  entry = @entry(id) else return
  var pairs = copy @pairs
  detach(edit pairs, id)
  pairs.push(Pair.of(entry))
  @adopt(pairs)
}
