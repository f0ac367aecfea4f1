// A row of the comparison: two related sections, or one that the other version has nothing like.
import json { Json }
import ./section { Section }

pub type Side = left | right

pub fn Side.other(self) -> Side {
  if self == :left { :right } else { :left }
}

// A section as one instructor has it. `position` is its place in their version.
pub data Entry { key id: Int, side: Side, position: Int, section: Section }

// `is_settled` means that the instructors have made a choice, even if that was to keep nothing.
pub data Pair { left: Entry?, right: Entry?, is_settled: Bool = false }
  where left is not none or right is not none

pub Pair is Json

pub type Choice = only(Side) | both | neither

pub spec fn Pair.holds(self, entry: Entry) -> Bool { @left == entry or @right == entry }

// Whether this is an entry that could be taught. The left one stands for both halves of a shared
// pair.
pub spec fn Pair.has_option_id(self, id: Int) -> Bool {
  @left?.id == id or (@right?.id == id and not @is_shared())
}

pub spec fn Pair.has_option(self, entry: Entry) -> Bool {
  @left == entry or (@right == entry and not @is_shared())
}

spec fn Pair.overlaps(self, other: Pair) -> Bool {
  (@left is some(left) and other.has(left.id)) or (@right is some(right) and other.has(right.id))
}

// Each entry is on its own side and has an id of its own, which is below `next_id`.
pub spec fn are_well_formed(pairs: [Pair], next_id: Int) -> Bool {
  (every row in pairs {
    (if row.left is some(left) { left.side == :left and left.id < next_id })
      and (if row.right is some(right) { right.side == :right and right.id < next_id })
      and row.left?.id != row.right?.id
  })
    and every i in 0..pairs.size {
      every j in 0..pairs.size { i == j or not pairs[i].overlaps(pairs[j]) }
    }
}

// No section stands apart from its exact copy in the other version, unless one of the two is paired
// with another copy.
pub spec fn are_copies_paired(pairs: [Pair]) -> Bool {
  every one in pairs {
    every other in pairs {
      if one.left is some(left)
          and other.right is some(right)
          and left.section.is_same_as(right.section) {
        one.is_shared() or other.is_shared()
      }
    }
  }
}

pub fn Pair.of(entry: Entry, partner: Entry? = none) -> Pair {
  match entry.side {
    :left => Pair { left: entry, right: partner }
    :right => Pair { left: partner, right: entry }
  }
}

pub fn Pair.on(self, side: Side) -> Entry? {
  if side == :left { @left } else { @right }
}

pub fn Pair.put(edit self, entry: Entry) {
  if entry.side == :left { @left = entry } else { @right = entry }
}

pub fn Pair.entries(self) -> List<Entry> {
  claim result == match (@left, @right) {
    (some(left), some(right)) => [left, right]
    else => [@first()]
  }

  Side.all.filter_map(side => @on(side))
}

pub fn Pair.first(self) -> Entry { @left else @right else panic("a pair is never empty") }

pub fn Pair.has(self, id: Int) -> Bool { @left?.id == id or @right?.id == id }

pub fn Pair.is_single(self) -> Bool { @left is none or @right is none }

// Both instructors have the very same section, so there's nothing to settle.
pub fn Pair.is_shared(self) -> Bool {
  @left is some(left) and @right is some(right) and left.section.is_same_as(right.section)
}

pub fn Pair.is_open(self) -> Bool { not @is_settled and not @is_shared() }

// The id that the lesson knows one of this pair's entries by. A shared section is taught once, and
// its left half stands for both.
pub fn Pair.lesson_id(self, id: Int) -> Int {
  claim if @has(id) and @left?.id != @right?.id { @has_option_id(result) }

  if @left is some(left) and left.id != id and @is_shared() { left.id } else { id }
}

// The entries that could be taught. The left one stands for both halves of a shared pair.
pub fn Pair.options(self) -> List<Entry> {
  claim every entry: Entry { result.has(entry) == @has_option(entry) }

  if @is_shared() { [@first()] } else { @entries() }
}

pub fn Pair.kept_by(self, choice: Choice) -> List<Entry> {
  claim every entry: Entry {
    result.has(entry)
      == (@has_option(entry) and match choice {
        :only(side) => entry.side == side or @is_shared()
        :both => true
        :neither => false
      })
  }

  match choice {
    :only(side) if not @is_shared() => @entries().filter(entry => entry.side == side)
    :only(_) | :both => @options()
    :neither => []
  }
}

// Puts pairs in the order of the leading version. A section that only the other version has goes
// after whatever it follows there, and after any extras that the leader has at that point.
pub fn outline(pairs: [Pair], lead: Side) -> List<Pair> {
  claim every row in result { pairs.has(row) }
  claim every next_id: Int {
    if are_well_formed(pairs, next_id) {
      are_well_formed(result, next_id) and every row in pairs { result.has(row) }
    }
  }

  var rows = in_order_of(pairs, lead), at = 0
  others = in_order_of(pairs, lead.other())
  for done, pair in others {
    invariant every row in rows { pairs.has(row) }
    invariant every row in pairs {
      if row.on(lead) is not none { rows.has(row) }
    }

    invariant every next_id: Int {
      if are_well_formed(pairs, next_id) {
        are_well_formed(rows, next_id) and every row in others[..done] { rows.has(row) }
      }
    }

    if rows.find_where(row => row.has(pair.first().id)) is some(found) {
      at = found + 1
      continue
    }

    while rows.get(at) is some(row) and row.on(lead.other()) is none { at += 1 }
    rows.insert(at, pair)
    at += 1
  }

  rows
}

fn in_order_of(pairs: [Pair], side: Side) -> List<Pair> {
  claim every row in result { pairs.has(row) }
  claim every row in pairs { result.has(row) == (row.on(side) is not none) }
  claim every next_id: Int {
    if are_well_formed(pairs, next_id) { are_well_formed(result, next_id) }
  }

  pairs.filter(pair => pair.on(side) is not none).sorted_by(pair => pair.on(side)?.position else 0)
}

pub fn entries_in(pairs: [Pair], side: Side) -> List<Entry> {
  claim every entry: Entry {
    result.has(entry) == any row in pairs { row.on(side) == entry }
  }

  pairs.filter_map(row => row.on(side)).sorted_by(entry => entry.position)
}

pub fn sections_of(entries: [Entry]) -> List<Section> {
  claim result.size == entries.size
  claim every at in 0..entries.size { result[at] == entries[at].section }

  entries.map(entry => entry.section)
}

pub fn singles_in(pairs: [Pair], side: Side) -> List<Entry> {
  claim every entry: Entry {
    result.has(entry) == any row in pairs { row.is_single() and row.on(side) == entry }
  }

  pairs.filter(row => row.is_single()).filter_map(row => row.on(side))
}
