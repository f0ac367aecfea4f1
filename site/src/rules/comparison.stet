// A working copy of a merge's pairs, and the steps that change them. An entry is single if it has
// no partner, and shared if its partner is its exact copy.
import ./handiwork { Deed }
import ./pair {
  Entry, Pair, Side, are_copies_paired, are_well_formed, entries_in, sections_of, singles_in,
}
import ./pairing
import ./section { Section }

part proofs/comparison

pub type Comparison { pub readonly pairs: List<Pair>, pub readonly next_id: Int }
  claim are_well_formed(@pairs, @next_id)

pub fn Comparison.new(take pairs: List<Pair>, next_id: Int) -> Comparison {
  proved require are_well_formed(pairs, next_id)

  Comparison { pairs, next_id }
}

pub spec fn Comparison.holds(self, entry: Entry) -> Bool {
  any row in @pairs { row.holds(entry) }
}

fn Comparison.is_shared(self, id: Int) -> Bool {
  @pairs.any(row => row.has(id) and row.is_shared())
}

// Replaces one side's sections, and returns the ids of those that are new or changed. Each that was
// there before keeps its id and its partner, and each new one is single.
pub fn Comparison.replace_side(edit self, side: Side, revised: [Section]) -> List<Int> {
  before = entries_in(@pairs, side)
  originals = pairing.originals(sections_of(before), revised)
  var changed = List<Int>()
  for position, section in revised {
    if originals[position] is some(at) {
      @replace(before[at].id, position, section)
      if not before[at].section.is_same_as(section) { changed.push(before[at].id) }
    } else {
      changed.push(@add(side, position, section))
    }
  }

  for at, entry in before {
    if not originals.has(at) { @remove(entry.id) }
  }

  changed
}

// Returns the new entry's id.
fn Comparison.add(edit self, side: Side, position: Int, section: Section) -> Int {
  id = @next_id
  @pairs.push(Pair.of(Entry { id, side, position, section }))
  @next_id += 1
  id
}

// If the section is different, its pair has to be settled again.
fn Comparison.replace(edit self, id: Int, position: Int, revised: Section) {
  edit row = @pairs.first_where(listed => listed.has(id)) else return
  before = row.entries().first_where(entry => entry.id == id) else return
  if not before.section.is_same_as(revised) { row.is_settled = false }
  row.put(Entry { ..before, position, section: revised })
}

// Changes one section, or both halves of a shared one, and leaves its pair as settled as it was.
pub fn Comparison.rewrite(edit self, id: Int, rewritten: Section) {
  edit row = @pairs.first_where(listed => listed.has(id)) else return
  is_shared = row.is_shared()
  if edit row.left is some(entry) and (is_shared or entry.id == id) {
    entry.section = copy rewritten
  }

  if edit row.right is some(entry) and (is_shared or entry.id == id) {
    entry.section = copy rewritten
  }
}

// Takes an entry out altogether. Any partner is left single, to be settled again.
fn Comparison.remove(edit self, id: Int) {
  claim @next_id == old @next_id and not @pairs.any(row => row.has(id))
  claim every entry: Entry {
    @holds(entry) == ((old self).holds(entry) and entry.id != id)
  }

  claim every row in old @pairs { row.has(id) or @pairs.has(row) }

  at = @pairs.find_where(row => row.has(id)) else return
  row = @pairs.remove(at)
  if row.entries().first_where(entry => entry.id != id) is some(partner) {
    @pairs.push(Pair.of(partner))
  }
}

// Makes a pair of two entries. Any partners that they had are left single.
pub fn Comparison.pair_up(edit self, take entry: Entry, take partner: Entry) {
  proved require @holds(entry) and @holds(partner) and entry.side != partner.side
  claim @pairs.has(Pair.of(entry, partner: partner))
  claim if not (old self).is_shared(entry.id) and not (old self).is_shared(partner.id) {
    @is_regrouping_of(old self)
  }

  @remove(entry.id)
  @remove(partner.id)
  @pairs.push(Pair.of(entry, partner: partner))
}

// Leaves an entry and any partner single.
pub fn Comparison.unpair(edit self, take entry: Entry) {
  proved require @holds(entry)
  claim if not (old self).is_shared(entry.id) { @is_regrouping_of(old self) }

  @remove(entry.id)
  @pairs.push(Pair.of(entry))
}

// Pairs each entry with its exact copy, whatever partners they had, unless one is shared already.
pub fn Comparison.pair_copies(edit self) {
  claim are_copies_paired(@pairs)

  (left, right) = (entries_in(@pairs, :left), entries_in(@pairs, :right))
  namesakes = pairing.namesakes(sections_of(left), sections_of(right))
  for done, (i, j) in namesakes {
    invariant @is_regrouping_of(old self) and @has_tried(namesakes[..done], left, right)

    @pair_if_copies(left[i], right[j])
  }

  proof every_copy_was_tried(self, old self, left, right, namesakes)
}

fn Comparison.pair_if_copies(edit self, left: Entry, right: Entry) {
  proved require @holds(left) and @holds(right) and left.side != right.side
  claim @is_regrouping_of(old self) and not @are_unshared_copies(left, right)
  claim every id: Int {
    if (old self).is_shared(id) { @is_shared(id) }
  }

  if not left.section.is_same_as(right.section) { return }
  if not @is_shared(left.id) and not @is_shared(right.id) { @pair_up(left, right) }
}

// Each of these entries gives up its partner, and takes the most alike of the other side's singles
// that it wasn't unpaired from. One that's shared, or was put as it is by hand, stays so.
pub fn Comparison.pair_afresh(edit self, ids: [Int], side: Side, deeds: [Deed]) {
  proved require are_copies_paired(@pairs)
  claim are_copies_paired(@pairs)

  (own, others) = (entries_in(@pairs, side), entries_in(@pairs, side.other()))
  seeking = own.filter(entry => {
    ids.has(entry.id) and not @is_shared(entry.id) and not handiwork.pins(deeds, entry.id, @pairs)
  })

  @unpair_all(seeking)
  singles = singles_in(@pairs, side.other())
  matches = pairing.related(sections_of(own), sections_of(others), (i, j) => {
    seeking.has(own[i])
      and singles.has(others[j])
      and not handiwork.keeps_apart(deeds, own[i], others[j])
  })

  @pair_all(matches.map(((i, j)) => (own[i], others[j])))
}

fn Comparison.unpair_all(edit self, entries: [Entry]) {
  proved require are_copies_paired(@pairs) and every entry in entries { @holds_unshared(entry) }
  claim @shares_the_same_as(old self)

  for entry in entries {
    invariant @shares_the_same_as(old self)

    @unpair(entry)
    proof regrouping_shares_nothing_new(self, old self)
  }
}

fn Comparison.pair_all(edit self, matches: [(Entry, Entry)]) {
  proved require are_copies_paired(@pairs) and every (entry, partner) in matches {
    @holds_unshared(entry) and @holds_unshared(partner) and entry.side != partner.side
  }

  claim @shares_the_same_as(old self)

  for (entry, partner) in matches {
    invariant @shares_the_same_as(old self)

    @pair_up(entry, partner)
    proof regrouping_shares_nothing_new(self, old self)
  }
}
