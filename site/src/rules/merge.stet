// The work in progress: both versions, the pairs, and the lesson that's been chosen so far.
import json { Json }
import ./day { Day }
import ./needs
import ./ordering
import ./pair { Choice, Entry, Pair, Side, outline }
import ./pairing
import ./review { Review }
import ./section { Section }
import ./version { Version }

part merge_choosing
part merge_revising

data Heading { title: Text, instructor: Text }

pub type Merge {
  left: Heading,
  right: Heading,
  pub readonly pairs: List<Pair>,
  // The ids of the lesson's entries, in the order that they're taught.
  order: List<Int>,
  // The version whose order the pairs are listed in, and new choices are placed by.
  pub readonly lead: Side,
  pub day: Day,
  next_id: Int,
}

pub Merge is Json

pub fn Merge.new(left: Version, right: Version) -> Merge {
  unnamed = Heading { title: "", instructor: "" }
  var merge = Merge {
    left: unnamed,
    right: unnamed,
    pairs: [],
    order: [],
    lead: :left,
    day: Day {},
    next_id: 0,
  }

  merge.revise(:left, left)
  merge.revise(:right, right)
  merge
}

pub fn Merge.title(self) -> Text { @left.title }

// Two instructors with the same name are told apart by a number.
pub fn Merge.name(self, side: Side) -> Text {
  name = @heading(side).instructor
  if @left.instructor == @right.instructor { "{name} {Int(side) + 1}" } else { name }
}

// The words to put before a section's title, such as "Maya’s".
pub fn Merge.whose(self, entry: Entry) -> Text {
  if @is_shared(entry.id) { "the shared" } else { "{@name(entry.side)}’s" }
}

pub fn Merge.is_shared(self, id: Int) -> Bool { @pair_with(id)?.is_shared() else false }

pub fn Merge.is_open(self, id: Int) -> Bool { @pair_with(id)?.is_open() else false }

fn Merge.heading(self, side: Side) -> Heading {
  if side == :left { @left } else { @right }
}

pub fn Merge.entries(self, side: Side) -> List<Entry> {
  @pairs.filter_map(row => row.on(side)).sorted_by(entry => entry.position)
}

pub fn Merge.version(self, side: Side) -> Version {
  Heading { title, instructor } = @heading(side)
  Version { title, instructor, sections: sections_of(@entries(side)) }
}

pub fn Merge.pair_with(self, id: Int) -> read Pair? { @pairs.first_where(row => row.has(id)) }

pub fn Merge.entry(self, id: Int) -> Entry? {
  (try @pair_with(id)).entries().first_where(entry => entry.id == id)
}

pub fn Merge.is_chosen(self, id: Int) -> Bool { @order.has(id) }

pub fn Merge.lesson(self) -> List<Entry> { @order.filter_map(id => @entry(id)) }

pub fn Merge.review(self) -> Review {
  Review(sections_of(@lesson()), @day, @pairs.count(row => row.is_open()))
}

// Every idea and file that either version mentions.
pub fn Merge.names(self) -> List<Text> {
  sections = sections_of(@entries(:left) + @entries(:right))
  Set.of(sections.flat_map(listed => listed.provides + listed.needs)).into_list()
}

pub fn sections_of(entries: [Entry]) -> List<Section> { entries.map(entry => entry.section) }

// Adds an entry to the lesson, after its partner or else after the nearest chosen pair above it.
fn Merge.place(edit self, id: Int) {
  if @is_chosen(id) { return }
  row = @pairs.find_where(listed => listed.has(id)) else return

  for above in reverse @pairs[..row + 1] {
    if @order.find_last_where(chosen => above.has(chosen)) is some(at) {
      return @order.insert(at + 1, id)
    }
  }

  @order.insert(0, id)
}

// Moves each section after those that it needs.
fn Merge.arrange(edit self) {
  @order = ordering.teaching_order(sections_of(@lesson())).map(position => @order[position])
}

// Whether the parts agree with each other, which a file that was edited by hand may not.
pub fn Merge.is_intact(self) -> Bool {
  ids = @pairs.flat_map(row => row.entries()).map(entry => entry.id)
  settled = @pairs.filter(row => not row.is_open()).flat_map(row => row.options())
  Set.of(ids).size == ids.size
    and ids.all(id => id < @next_id)
    and Set.of(@order).size == @order.size
    and @order.all(id => settled.any(entry => entry.id == id))
    and Side.all.all(side => @is_numbered(side))
}

fn Merge.is_numbered(self, side: Side) -> Bool {
  entries = @entries(side)
  entries.all(entry => entry.side == side)
    and entries.map(entry => entry.position) == List.filled_by(entries.size, position => position)
}
