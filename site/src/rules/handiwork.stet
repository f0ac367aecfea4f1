// What the instructors have paired or unpaired by hand, which an Apply leaves as it is.
import ./pair { Entry, Pair, entries_in, sections_of }
import ./pairing

// The ids of two entries from opposite sides.
pub data Link { left: Int, right: Int }

pub fn Link.of(entry: Entry, other: Entry) -> Link {
  if entry.side == :left {
    Link { left: entry.id, right: other.id }
  } else {
    Link { left: other.id, right: entry.id }
  }
}

fn Link.is_pair_in(self, pairs: [Pair]) -> Bool {
  pairs.any(row => row.has(@left) and row.has(@right))
}

pub type Verb = paired | unpaired

// One thing that was done by hand.
pub data Deed { verb: Verb, link: Link }

// A merge saves just the link of each deed. It keeps only those that still stand, so the pairs that
// it's saved with say which was done.
pub fn deeds_of(links: [Link], pairs: [Pair]) -> List<Deed> {
  links.map(link => Deed { verb: if link.is_pair_in(pairs) { :paired } else { :unpaired }, link })
}

// Whether both entries are still there, and are together or apart as they were put.
pub fn Deed.stands_in(self, pairs: [Pair]) -> Bool {
  [@link.left, @link.right].all(id => pairs.any(row => row.has(id)))
    and @link.is_pair_in(pairs) == (@verb == :paired)
}

// Whether the entry was given its partner by hand, or was unpaired by hand and is still single.
pub fn pins(deeds: [Deed], id: Int, pairs: [Pair]) -> Bool {
  is_single = pairs.any(row => row.has(id) and row.is_single())
  deeds.any(
    deed => (deed.link.left == id or deed.link.right == id) and (deed.verb == :paired or is_single)
  )
}

pub fn keeps_apart(deeds: [Deed], entry: Entry, other: Entry) -> Bool {
  deeds.has(Deed { verb: :unpaired, link: Link.of(entry, other) })
}

// An earlier release saved no links. They're taken to be wherever its pairs differ from those that
// the page would make.
pub fn guess_links(pairs: [Pair]) -> List<Link> {
  differing = pairs.filter(row => not row.is_shared())
  (left, right) = (entries_in(differing, :left), entries_in(differing, :right))
  automatic = pairing
    .related(sections_of(left), sections_of(right), (_, _) => true)
    .map(((i, j)) => Link.of(left[i], right[j]))
  actual = differing.filter_map(row => Link.of(try row.left, try row.right))
  actual.filter(link => not automatic.has(link)) + automatic.filter(link => not actual.has(link))
}
