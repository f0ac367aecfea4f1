// Which sections are paired, by hand and after an Apply.
import ../example/example { maya, tomas }
import ./helpers {
  Step, Stock, example_merge, id_of, merge_of, section_of, stock_sections, take_step,
}

fn partner_of(merge: Merge, id: Int) -> Entry? {
  (try merge.pair_with(id)).entries().first_where(entry => entry.id != id)
}

test "two sections that are unpaired stay apart through a revision, and can be paired again" {
  var merge = example_merge()
  (loops, other) = (id_of(merge, "Loops"), id_of(merge, "Loops inside scripts"))
  merge.unpair_by_hand(loops)
  merge.revise(:left, maya)
  expect merge.review().open_differences == 14

  merge.pair_by_hand(other, loops)
  expect merge == Merge { ..example_merge(), by_hand: [Link { left: loops, right: other }] }
}

test "a pair that's made by hand stands through a change, until one of them has a copy" {
  var merge = example_merge(), revised = tomas
  (wildcards, finding) = (id_of(merge, "Wildcards"), id_of(merge, "Finding files"))
  merge.pair_by_hand(wildcards, finding)
  revised.sections[9].minutes = 30
  merge.revise(:right, revised)
  expect partner_of(merge, wildcards)?.id == finding

  revised.sections.push(maya.sections[4])
  merge.revise(:right, revised)
  expect merge.is_shared(wildcards) and partner_of(merge, finding) is none
}

test "a section that was unpaired by hand takes no other partner when it changes" {
  var merge =
    merge_of([section_of("Loops", 30)], [section_of("Loops", 35), section_of("Loops", 40)])
  merge.unpair_by_hand(id_of(merge, "Loops"))
  merge.revise(:left, Version { ..maya, sections: [section_of("Loops", 25)] })
  expect merge.pairs.all(row => row.is_single())
}

test "only singles from opposite sides can be paired" {
  var merge = example_merge()
  merge.pair_by_hand(id_of(merge, "Wildcards"), id_of(merge, "Treasure hunt"))
  merge.pair_by_hand(id_of(merge, "Loops"), id_of(merge, "Finding files"))
  expect merge == example_merge()
}

type PairingStep = Step
  where it is :apply_stock(_, _) | :apply_longer(_, _) | :pair(_, _) | :unpair(_) | :settle_rest(_)

test "an Apply pairs the copies, then keeps what was done by hand, and pairs changes afresh" (
  hers: List<Stock>,
  his: List<Stock>,
  steps: List<PairingStep>,
) {
  var merge = merge_of(stock_sections(hers), stock_sections(his))

  // The left and right ids that were paired or unpaired by hand, and that no Apply has overruled.
  var by_hand = List<(Int, Int)>()
  for step in steps.first_items(10) {
    before = copy merge

    // Few ids could be paired or unpaired, so here the numbers pick among those that can.
    match step {
      :pair(at, other) => {
        left = merge.singles(:left).get(at % 2) else continue
        right = merge.singles(:right).get(other % 2) else continue
        merge.pair_by_hand(left.id, right.id)
        by_hand.push_unique((left.id, right.id))
      }
      :unpair(at) => {
        rivals = merge.pairs.filter(pair => not pair.is_single() and not pair.is_shared())
        [left, right] = (rivals.get(at % 2) else continue).entries() else panic("it has two")
        merge.unpair_by_hand(left.id)
        by_hand.push_unique((left.id, right.id))
      }
      else => take_step(edit merge, step)
    }

    if not step.is_apply() { continue }
    expect_copies_paired(merge)
    expect_only_copies_overrule(by_hand, before, merge)
    by_hand.retain(ids => is_as_it_was(ids, before, merge))
    expect_new_partners_unsettled(before, merge)
    expect_changes_paired_afresh(by_hand, before, merge)
  }
}

fn all_entries(merge: Merge) -> List<Entry> { merge.entries(:left) + merge.entries(:right) }

// No section stands apart from its exact copy, unless one of them is paired with another copy.
fn expect_copies_paired(merge: Merge) {
  for left in merge.entries(:left) {
    for right in merge.entries(:right) {
      expect left.section != right.section or merge.is_shared(left.id) or merge.is_shared(right.id)
    }
  }
}

fn are_both_in(merge: Merge, ids: (Int, Int)) -> Bool {
  merge.entry(ids.0) is not none and merge.entry(ids.1) is not none
}

// Whether the two entries are still there, and still together or still apart.
fn is_as_it_was(ids: (Int, Int), before: Merge, after: Merge) -> Bool {
  are_both_in(after, ids)
    and (partner_of(before, ids.0)?.id == ids.1) == (partner_of(after, ids.0)?.id == ids.1)
}

// What was done by hand stands, unless one of the two is deleted or is paired with its copy.
fn expect_only_copies_overrule(by_hand: [(Int, Int)], before: Merge, after: Merge) {
  for ids in by_hand {
    if is_as_it_was(ids, before, after) { continue }
    expect not are_both_in(after, ids) or after.is_shared(ids.0) or after.is_shared(ids.1)
  }
}

// A section that gains, loses or swaps its partner has to be settled again.
fn expect_new_partners_unsettled(before: Merge, after: Merge) {
  for entry in all_entries(after) {
    row = after.pair_with(entry.id) else panic("it has a pair")
    if partner_of(before, entry.id)?.id != partner_of(after, entry.id)?.id {
      expect not row.is_settled
    }
  }
}

// Unless it was dealt with by hand, a new or changed section has a partner only if that's alike
// enough, and passes over no single that's more alike.
fn expect_changes_paired_afresh(by_hand: [(Int, Int)], before: Merge, after: Merge) {
  for entry in all_entries(after) {
    is_changed = before.entry(entry.id)?.section != entry.section
    if not is_changed or by_hand.any(ids => ids.0 == entry.id or ids.1 == entry.id) { continue }

    partner = partner_of(after, entry.id)
    if partner is some(found) {
      expect prefers(entry.section, found.section, section_of("Other", 1))
    }

    for single in after.singles(entry.side.other()) {
      expect prefers(entry.section, partner?.section, single.section)
    }
  }
}

// Whether a first pairing would give `section` this partner, if the only other were `rival`.
fn prefers(section: Section, partner: Section?, rival: Section) -> Bool {
  taken = partner else return pairing.related([section], [rival], (_, _) => true).is_empty()
  pairing.related([section], [taken, rival], (_, _) => true) == [(0, 0)]
}
