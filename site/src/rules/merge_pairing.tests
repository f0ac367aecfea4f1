// Which sections are paired, by hand and after an Apply.
import ../example/example { maya, tomas }
import ./helpers { edited, example_merge, id_of, merge_of, section_of }

fn partner_of(merge: Merge, id: Int) -> Entry? {
  (try merge.pair_with(id)).entries().first_where(entry => entry.id != id)
}

test "a pair that's split stays apart through a revision, and can be joined again" {
  var merge = example_merge()
  (loops, other) = (id_of(merge, "Loops"), id_of(merge, "Loops inside scripts"))
  merge.split(loops)
  merge.revise(:left, maya)
  expect merge.review().open_differences == 14

  merge.join(other, loops)
  expect merge == Merge { ..example_merge(), by_hand: [Link { left: loops, right: other }] }
}

test "a pair that's made by hand stands through a change, until one of them has a copy" {
  var merge = example_merge(), revised = tomas
  (wildcards, finding) = (id_of(merge, "Wildcards"), id_of(merge, "Finding files"))
  merge.join(wildcards, finding)
  revised.sections[9].minutes = 30
  merge.revise(:right, revised)
  expect partner_of(merge, wildcards)?.id == finding

  revised.sections.push(maya.sections[4])
  merge.revise(:right, revised)
  expect merge.is_shared(wildcards) and partner_of(merge, finding) is none
}

test "only singles from opposite sides can be joined" {
  var merge = example_merge()
  merge.join(id_of(merge, "Wildcards"), id_of(merge, "Treasure hunt"))
  merge.join(id_of(merge, "Loops"), id_of(merge, "Finding files"))
  expect merge == example_merge()
}

// There are so few of these that they're often the same, or alike by their titles or their ideas.
type Title = setup | welcome | loops
data Stock { title: Title, is_long: Bool, gives_data: Bool }
type Move = apply(Side, List<Stock>) | lengthen(Side, u8) | join(u8, u8) | split(u8) | settle(Side)

fn stock_sections(stock: [Stock]) -> List<Section> {
  stock.first_items(4).map(drawn => {
    section_of(
      drawn.title.name,
      if drawn.is_long { 15 } else { 10 },
      gives: if drawn.gives_data { "data" } else { "" },
    )
  })
}

// Whether a first pairing would give `section` this partner, if the only other were `rival`.
fn prefers(section: Section, partner: Section?, rival: Section) -> Bool {
  taken = partner else return pairing.related([section], [rival], (_, _) => true).is_empty()
  pairing.related([section], [taken, rival], (_, _) => true) == [(0, 0)]
}

test "an Apply pairs the copies, then keeps what was done by hand, and pairs changes afresh" (
  hers: List<Stock>,
  his: List<Stock>,
  moves: List<Move>,
) {
  var merge = merge_of(stock_sections(hers), stock_sections(his))

  // The left and right ids that were joined or split by hand, and that no Apply has overruled.
  var by_hand = List<(Int, Int)>()
  for move in moves.first_items(10) {
    before = copy merge
    match move {
      :apply(side, stock) => merge.revise(side, Version { ..maya, sections: stock_sections(stock) })
      :lengthen(side, at) => merge.revise(side, edited(merge.version(side), [:lengthen(at)]))
      :join(at, other) => {
        left = merge.singles(:left).get(at % 2) else continue
        right = merge.singles(:right).get(other % 2) else continue
        merge.join(left.id, right.id)
        by_hand.push_unique((left.id, right.id))
      }
      :split(at) => {
        row = copy (merge.pairs
            .filter(pair => not pair.is_single() and not pair.is_shared())
            .get(at % 2)
          else continue)
        merge.split(row.first().id)
        by_hand.push_unique((row.entries()[0].id, row.entries()[1].id))
      }
      :settle(side) => merge.settle_rest(side)
    }

    if move is :apply(_, _) | :lengthen(_, _) { check_pairs(before, merge, edit by_hand) }
  }
}

fn check_pairs(before: Merge, after: Merge, edit by_hand: List<(Int, Int)>) {
  for left in after.entries(:left) {
    for right in after.entries(:right) {
      expect left.section != right.section or after.is_shared(left.id) or after.is_shared(right.id)
    }
  }

  for (left, right) in copy by_hand {
    is_whole = after.entry(left) is not none and after.entry(right) is not none
    if is_whole
        and (partner_of(before, left)?.id == right) == (partner_of(after, left)?.id == right) {
      continue
    }

    expect not is_whole or after.is_shared(left) or after.is_shared(right)
    by_hand.retain(link => link != (left, right))
  }

  for entry in after.entries(:left) + after.entries(:right) {
    (had, partner) = (partner_of(before, entry.id), partner_of(after, entry.id))
    row = after.pair_with(entry.id) else panic("it has a pair")
    if had?.id != partner?.id { expect not row.is_settled }

    is_changed = before.entry(entry.id)?.section != entry.section
    if not is_changed or by_hand.any(link => link.0 == entry.id or link.1 == entry.id) { continue }
    if partner is some(found) {
      expect prefers(entry.section, found.section, section_of("Other", 1))
    }

    for single in after.singles(entry.side.other()) {
      expect prefers(entry.section, partner?.section, single.section)
    }
  }
}
