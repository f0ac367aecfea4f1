// A row of the comparison: two related sections, or one that the other version has nothing like.
import json { Json }
import ./section { Section }

pub type Side = left | right

pub fn Side.other(self) -> Side {
  if self == :left { :right } else { :left }
}

// A section as one instructor has it. `position` is its place in their version.
pub data Entry { key id: Int, side: Side, position: Int, section: Section }

// `is_settled` means that the instructors have made a choice, even if that was to keep nothing.
pub data Pair { left: Entry?, right: Entry?, is_settled: Bool = false }
  where left is not none or right is not none

pub Pair is Json

pub type Choice = only(Side) | both | neither

pub fn Pair.of(entry: Entry, partner: Entry? = none) -> Pair {
  match entry.side {
    :left => Pair { left: entry, right: partner }
    :right => Pair { left: partner, right: entry }
  }
}

pub fn Pair.on(self, side: Side) -> Entry? {
  if side == :left { @left } else { @right }
}

pub fn Pair.put(edit self, entry: Entry) {
  if entry.side == :left { @left = entry } else { @right = entry }
}

pub fn Pair.entries(self) -> List<Entry> { Side.all.filter_map(side => @on(side)) }

pub fn Pair.first(self) -> Entry { @left else @right else panic("a pair is never empty") }

pub fn Pair.has(self, id: Int) -> Bool { @left?.id == id or @right?.id == id }

pub fn Pair.is_single(self) -> Bool { @left is none or @right is none }

// Both instructors have the very same section, so there's nothing to settle.
pub fn Pair.is_shared(self) -> Bool {
  @left is some(left) and @right is some(right) and left.section.is_same_as(right.section)
}

pub fn Pair.is_open(self) -> Bool { not @is_settled and not @is_shared() }

// The entries that could be taught. The left one stands for both halves of a shared pair.
pub fn Pair.options(self) -> List<Entry> {
  if @is_shared() { [@first()] } else { @entries() }
}

pub fn Pair.kept_by(self, choice: Choice) -> List<Entry> {
  match choice {
    :only(side) if not @is_shared() => @entries().filter(entry => entry.side == side)
    :only(_) | :both => @options()
    :neither => []
  }
}

// Puts pairs in the order of the leading version. A section that only the other version has goes
// after whatever it follows there, and after any extras that the leader has at that point.
pub fn outline(pairs: [Pair], lead: Side) -> List<Pair> {
  var rows = in_order_of(pairs, lead), at = 0
  for pair in in_order_of(pairs, lead.other()) {
    if rows.find_where(row => row.has(pair.first().id)) is some(found) {
      at = found + 1
      continue
    }

    while rows.get(at) is some(row) and row.on(lead.other()) is none { at += 1 }
    rows.insert(at, pair)
    at += 1
  }

  rows
}

fn in_order_of(pairs: [Pair], side: Side) -> List<Pair> {
  pairs.filter(pair => pair.on(side) is not none).sorted_by(pair => pair.on(side)?.position else 0)
}
