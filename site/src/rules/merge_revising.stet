// Changes to the versions themselves, and to how they're paired. Each is made on a copy of the
// pairs, which `adopt` then takes in, so that the lesson is never out of step with them.
part of merge

// Replaces one side's version. Exact copies are paired first. Short of that, what was joined or
// split by hand stands, and any other new or changed section is paired afresh. Where neither a
// section nor its partner has changed, what was chosen stands.
pub fn Merge.revise(edit self, side: Side, revised: Version) {
  claim are_copies_paired(@pairs)

  heading = Heading { title: revised.title, instructor: revised.instructor }
  if side == :left { @left = heading } else { @right = heading }

  before = @entries(side)
  originals = pairing.originals(sections_of(before), revised.sections)
  var pairs = copy @pairs, changed = List<Int>(), next_id = @next_id
  for position, listed in revised.sections {
    if originals[position] is some(at) {
      replace_section(edit pairs, before[at].id, position, listed)
      if not before[at].section.is_same_as(listed) { changed.push(before[at].id) }
    } else {
      pairs.push(Pair.of(Entry { id: next_id, side, position, section: listed }))
      changed.push(next_id)
      next_id += 1
    }
  }

  for at, entry in before {
    invariant are_well_formed(pairs, next_id)

    if not originals.has(at) { detach(edit pairs, entry.id) }
  }

  pair_copies(edit pairs)
  deeds = handiwork.deeds_of(@links_by_hand(), @pairs).filter(deed => deed.stands_in(pairs))
  pair_afresh(edit pairs, changed, side, deeds)
  (@next_id, @by_hand) = (next_id, deeds.map(deed => deed.link))
  @adopt(pairs)
}

// Changes one section, and leaves what was chosen alone. A shared one changes in both versions.
pub fn Merge.rewrite(edit self, id: Int, rewritten: Section) {
  var pairs = copy @pairs
  edit row = pairs.first_where(listed => listed.has(id)) else return
  is_shared = row.is_shared()
  if edit row.left is some(entry) and (is_shared or entry.id == id) {
    entry.section = copy rewritten
  }

  if edit row.right is some(entry) and (is_shared or entry.id == id) {
    entry.section = copy rewritten
  }

  @adopt(pairs)
}

fn replace_section(edit pairs: List<Pair>, id: Int, position: Int, revised: Section) {
  claim every next_id: Int {
    if are_well_formed(old pairs, next_id) { are_well_formed(pairs, next_id) }
  }

  edit row = pairs.first_where(listed => listed.has(id)) else return
  before = row.entries().first_where(entry => entry.id == id) else return
  if not before.section.is_same_as(revised) { row.is_settled = false }
  row.put(Entry { ..before, position, section: revised })
}

// Takes an entry out of its pair, and leaves any partner by itself, to be settled again.
fn detach(edit pairs: List<Pair>, id: Int) {
  claim every next_id: Int {
    if are_well_formed(old pairs, next_id) {
      are_well_formed(pairs, next_id) and not pairs.any(row => row.has(id)) and every entry: Entry {
        is_in(pairs, entry) == (is_in(old pairs, entry) and entry.id != id)
      }
    }
  }

  claim every row in old pairs { row.has(id) or pairs.has(row) }

  claim every row in pairs {
    every other: Int {
      if row.has(other) { (old pairs).any(before => before.has(other)) }
    }
  }

  at = pairs.find_where(row => row.has(id)) else return
  row = pairs.remove(at)
  if row.entries().first_where(entry => entry.id != id) is some(partner) {
    pairs.push(Pair.of(partner))
  }
}

fn is_shared_in(pairs: [Pair], id: Int) -> Bool {
  pairs.any(row => row.has(id) and row.is_shared())
}

// Pairs two entries, and leaves any partners that they had by themselves.
fn bind(edit pairs: List<Pair>, take entry: Entry, take partner: Entry) {
  claim pairs.has(Pair.of(entry, partner: partner))
  claim every next_id: Int {
    if are_well_formed(old pairs, next_id)
        and entry.side != partner.side
        and is_loose(old pairs, entry)
        and is_loose(old pairs, partner) {
      is_regrouping(pairs, old pairs, next_id)
    }
  }

  detach(edit pairs, entry.id)
  detach(edit pairs, partner.id)
  pairs.push(Pair.of(entry, partner: partner))
}

fn unbind(edit pairs: List<Pair>, take entry: Entry) {
  claim every next_id: Int {
    if are_well_formed(old pairs, next_id) and is_in(old pairs, entry) {
      are_well_formed(pairs, next_id)
        and if not is_shared_in(old pairs, entry.id) { is_regrouping(pairs, old pairs, next_id) }
    }
  }

  detach(edit pairs, entry.id)
  pairs.push(Pair.of(entry))
}

fn pair_copies(edit pairs: List<Pair>) {
  claim every next_id: Int {
    if are_well_formed(old pairs, next_id) {
      are_well_formed(pairs, next_id) and are_copies_paired(pairs)
    }
  }

  (left, right) = (entries_in(pairs, :left), entries_in(pairs, :right))
  namesakes = pairing.namesakes(sections_of(left), sections_of(right))
  for done, (i, j) in namesakes {
    invariant every next_id: Int {
      if are_well_formed(old pairs, next_id) {
        is_regrouping(pairs, old pairs, next_id) and every (one, other) in namesakes[..done] {
          are_not_loose_copies(pairs, left[one], right[other])
        }
      }
    }

    if not left[i].section.is_same_as(right[j].section) { continue }
    if is_shared_in(pairs, left[i].id) or is_shared_in(pairs, right[j].id) { continue }

    prove every next_id: Int {
      if are_well_formed(old pairs, next_id) {
        is_loose(pairs, left[i]) and is_loose(pairs, right[j]) and left[i].side != right[j].side
      }
    }

    spec before = pairs
    bind(edit pairs, left[i], right[j])
    prove is_shared_in(pairs, left[i].id)
    prove every next_id: Int {
      if are_well_formed(old pairs, next_id) {
        is_regrouping(pairs, before, next_id) and every id: Int {
          if is_shared_in(before, id) { is_shared_in(pairs, id) }
        }
      }
    }
  }

  prove every next_id: Int {
    if are_well_formed(old pairs, next_id) { are_copies_paired(pairs) }
  } by {
    every_copy_was_tried(pairs, old pairs, left, right, namesakes, next_id)
  }
}

// Each changed entry that's free to gives up its partner, and takes the most related single that it
// wasn't split from.
fn pair_afresh(edit pairs: List<Pair>, changed: [Int], side: Side, deeds: [Deed]) {
  claim every next_id: Int {
    if are_well_formed(old pairs, next_id) and are_copies_paired(old pairs) {
      are_well_formed(pairs, next_id) and are_copies_paired(pairs)
    }
  }

  (own, others) = (entries_in(pairs, side), entries_in(pairs, side.other()))
  seeking = own.filter(
    entry => changed.has(entry.id)
      and not is_shared_in(pairs, entry.id)
      and not handiwork.pins(deeds, entry.id, pairs)
  )
  prove every entry in seeking { is_loose(pairs, entry) }
  for entry in seeking {
    invariant every next_id: Int {
      if are_well_formed(old pairs, next_id) { is_regrouping(pairs, old pairs, next_id) }
    }

    unbind(edit pairs, entry)
  }

  singles = singles_in(pairs, side.other())
  prove every next_id: Int {
    if are_well_formed(old pairs, next_id) and are_copies_paired(old pairs) {
      (every entry in singles { is_loose(old pairs, entry) and entry.side == side.other() })
        and every entry in seeking { entry.side == side }
    }
  } by {
    singles_are_loose(pairs, singles, side.other(), next_id)
  }

  matches = pairing.related(sections_of(own), sections_of(others), (i, j) => {
    seeking.has(own[i])
      and singles.has(others[j])
      and not handiwork.keeps_apart(deeds, own[i], others[j])
  })

  for (i, j) in matches {
    invariant every next_id: Int {
      if are_well_formed(old pairs, next_id) and are_copies_paired(old pairs) {
        is_regrouping(pairs, old pairs, next_id)
      }
    }

    prove seeking.has(own[i]) and singles.has(others[j])
    prove every next_id: Int {
      if are_well_formed(old pairs, next_id) and are_copies_paired(old pairs) {
        is_loose(pairs, own[i]) and is_loose(pairs, others[j]) and own[i].side != others[j].side
      }
    } by {
      regrouping_shares_nothing_new(pairs, old pairs, next_id)
    }

    spec before = pairs
    bind(edit pairs, own[i], others[j])
    prove every next_id: Int {
      if are_well_formed(old pairs, next_id) and are_copies_paired(old pairs) {
        is_regrouping(pairs, before, next_id)
      }
    }
  }

  prove every next_id: Int {
    if are_well_formed(old pairs, next_id) and are_copies_paired(old pairs) {
      are_copies_paired(pairs)
    }
  } by {
    regrouping_shares_nothing_new(pairs, old pairs, next_id)
  }
}

pub fn Merge.singles(self, side: Side) -> List<Entry> { singles_in(@pairs, side) }

fn singles_in(pairs: [Pair], side: Side) -> List<Entry> {
  claim every entry: Entry {
    result.has(entry) == any row in pairs { row.is_single() and row.on(side) == entry }
  }

  pairs.filter(row => row.is_single()).filter_map(row => row.on(side))
}

// Takes in changed pairs. Open ones go out of the lesson, and shared ones come in.
fn Merge.adopt(edit self, changed: [Pair]) {
  proved require are_well_formed(changed, @next_id)
  claim every row: Pair { @pairs.has(row) == changed.has(row) }

  pairs = outline(changed, @lead)

  // A chosen section that has become a shared one keeps its place, under the id that stands for it.
  var order = List<Int>()
  for id in @order {
    row = pairs.first_where(listed => listed.has(id)) else continue
    if not row.is_open() {
      order.push_unique(if row.is_shared() { row.first().id } else { id })
    }
  }

  @pairs = pairs
  @order = order
  unasked = @pairs.filter(row => row.is_shared() and not row.is_settled)
  for row in unasked { @place(row.first().id) }
}
