// The lemmas behind the claim that an Apply leaves no two copies apart.
part of comparison

spec fn Comparison.holds_unshared(self, entry: Entry) -> Bool {
  @holds(entry) and not @is_shared(entry.id)
}

spec fn Comparison.are_unshared_copies(self, left: Entry, right: Entry) -> Bool {
  left.section.is_same_as(right.section) and not @is_shared(left.id) and not @is_shared(right.id)
}

// Whether none of these positions in `left` and `right` has two copies that could still be paired.
spec fn Comparison.has_tried(self, tried: [(Int, Int)], left: [Entry], right: [Entry]) -> Bool {
  every (i, j) in tried {
    0 <= i < left.size and 0 <= j < right.size and not @are_unshared_copies(left[i], right[j])
  }
}

// Whether the same entries have been paired in some other way, with no shared pair broken up.
spec fn Comparison.is_regrouping_of(self, before: Comparison) -> Bool {
  (every entry: Entry { @holds(entry) == before.holds(entry) }) and every row in before.pairs {
    if row.is_shared() { @pairs.has(row) }
  }
}

// Whether it's a regrouping that has made no new shared pair either, and left no copies apart.
spec fn Comparison.shares_the_same_as(self, before: Comparison) -> Bool {
  @is_regrouping_of(before)
    and are_copies_paired(@pairs)
    and every entry: Entry { @holds_unshared(entry) == before.holds_unshared(entry) }
}

proof fn what_is_shared_stays_so(after: Comparison, before: Comparison) {
  require after.is_regrouping_of(before)
  claim every id: Int {
    if before.is_shared(id) { after.is_shared(id) }
  }
}

// The rule about copies, in terms that don't depend on which pairs the entries are in.
spec fn Comparison.has_no_unshared_copies(self) -> Bool {
  every left: Entry {
    every right: Entry {
      if @holds(left) and @holds(right) and left.side == :left and right.side == :right {
        not @are_unshared_copies(left, right)
      }
    }
  }
}

proof fn unshared_copies_are_unpaired_ones(compared: Comparison) {
  claim are_copies_paired(compared.pairs) == compared.has_no_unshared_copies()
}

// Once the copies are paired, no other way of pairing the rest makes another shared pair.
proof fn regrouping_shares_nothing_new(after: Comparison, before: Comparison) {
  require are_copies_paired(before.pairs) and after.is_regrouping_of(before)
  claim after.shares_the_same_as(before)

  // Both are put in terms of their entries, which are the same.
  unshared_copies_are_unpaired_ones(before)
  unshared_copies_are_unpaired_ones(after)
  what_is_shared_stays_so(after, before)
  prove every row in after.pairs {
    if row.is_shared() { before.pairs.has(row) }
  }
}

proof fn every_copy_was_tried(
  after: Comparison,
  before: Comparison,
  left: [Entry],
  right: [Entry],
  tried: [(Int, Int)],
) {
  require after.is_regrouping_of(before) and after.has_tried(tried, left, right)
  require every entry: Entry {
    left.has(entry) == any row in before.pairs { row.on(:left) == entry }
  }

  require every entry: Entry {
    right.has(entry) == any row in before.pairs { row.on(:right) == entry }
  }

  require every i, one in left {
    every j, other in right {
      if one.section.title == other.section.title { tried.has((i, j)) }
    }
  }

  claim are_copies_paired(after.pairs)

  prove every one in left {
    every other in right { not after.are_unshared_copies(one, other) }
  }
}
