// The work in progress: both versions, the pairs, and the lesson that's been chosen so far.
import json { Json }
import ./comparison { Comparison }
import ./day { Day }
import ./handiwork { Deed, Link }
import ./needs { is_in_teaching_order }
import ./ordering { can_prepare_for, can_teach, with_reserves }
import ./pair {
  Choice, Entry, Pair, Side, are_copies_paired, are_well_formed, entries_in, outline, sections_of,
  singles_in,
}
import ./pairing
import ./review { Review }
import ./section { Section }
import ./version { Version }
import ./timetable

part merge_choosing
part merge_closing
part merge_pairing
part merge_revising
part proofs/merge

data Heading { title: Text, instructor: Text }

pub type Merge {
  left: Heading,
  right: Heading,
  pub readonly pairs: List<Pair>,
  // The entries that were paired or unpaired by hand, or none if the merge was saved without them.
  by_hand: List<Link>? = none,
  // The ids of the lesson's entries, in the order that they're taught.
  order: List<Int>,
  // Whether a section has been dragged since a version's order was last followed. A merge that was
  // saved without this may have been. Only the rule in merge_closing.stet goes by it.
  was_dragged: Bool = true,
  // The version whose order the pairs are listed in, and new choices are placed by.
  pub readonly lead: Side,
  pub day: Day,
  next_id: Int,
}
  // These hold whatever the page does, and a saved merge that breaks one isn't read. Nothing is
  // taught twice, and nothing while its pair is still to be settled.
  // allow(slow-guard): a day has some dozens of sections, and drawing them costs far more.
  claim are_well_formed(@pairs, @next_id)
    and has_no_repeats(@order)
    and every id in @order { may_be_chosen(@pairs, id) }

spec fn has_no_repeats(ids: [Int]) -> Bool {
  every later in 0..ids.size {
    every earlier in 0..later { ids[earlier] != ids[later] }
  }
}

spec fn may_be_chosen(pairs: [Pair], id: Int) -> Bool {
  any row in pairs { row.has_option_id(id) and not row.is_open() }
}

// Whether the lesson has the entry with this id, and nothing ahead of it provides what it needs.
pub spec fn lacks(lesson: [Entry], id: Int, name: Text) -> Bool {
  any at in 0..lesson.size {
    lesson[at].id == id
      and lesson[at].section.needs.has(name)
      and every earlier in 0..at { not lesson[earlier].section.provides.has(name) }
  }
}

// Whether nothing but the lesson has changed, and that some more pairs may be settled.
spec fn Merge.has_versions_of(self, before: Merge) -> Bool {
  @left == before.left
    and @right == before.right
    and @lead == before.lead
    and @day == before.day
    and @next_id == before.next_id
    and @pairs.size == before.pairs.size
    and every at, row in before.pairs {
      @pairs[at].left == row.left
        and @pairs[at].right == row.right
        and if row.is_settled { @pairs[at].is_settled }
    }
}

// Whether one of the two versions has this very entry.
pub spec fn Merge.holds(self, entry: Entry) -> Bool {
  any row in @pairs { row.holds(entry) }
}

pub Merge is Json

pub fn Merge.new(left: Version, right: Version) -> Merge {
  unnamed = Heading { title: "", instructor: "" }
  var merge = Merge {
    left: unnamed,
    right: unnamed,
    pairs: [],
    by_hand: [],
    order: [],
    was_dragged: false,
    lead: :left,
    day: Day {},
    next_id: 0,
  }

  merge.revise(:left, left)
  merge.revise(:right, right)
  merge
}

pub fn Merge.title(self) -> Text { @left.title }

// Two instructors with the same name are told apart by a number.
pub fn Merge.name(self, side: Side) -> Text {
  name = @heading(side).instructor
  if @left.instructor == @right.instructor { "{name} {Int(side) + 1}" } else { name }
}

// The words to put before a section's title, such as "Maya’s".
pub fn Merge.whose(self, entry: Entry) -> Text {
  if @is_shared(entry.id) { "the shared" } else { "{@name(entry.side)}’s" }
}

pub fn Merge.is_shared(self, id: Int) -> Bool { @pair_with(id)?.is_shared() else false }

pub fn Merge.is_open(self, id: Int) -> Bool { @pair_with(id)?.is_open() else false }

fn Merge.heading(self, side: Side) -> Heading {
  if side == :left { @left } else { @right }
}

pub fn Merge.entries(self, side: Side) -> List<Entry> {
  claim every entry: Entry { result.has(entry) == (@holds(entry) and entry.side == side) }

  entries_in(@pairs, side)
}

pub fn Merge.version(self, side: Side) -> Version {
  Heading { title, instructor } = @heading(side)
  Version { title, instructor, sections: sections_of(@entries(side)) }
}

pub fn Merge.pair_with(self, id: Int) -> read Pair? { @pairs.first_where(row => row.has(id)) }

pub fn Merge.entry(self, id: Int) -> Entry? {
  claim if result is some(found) { found.id == id and @holds(found) }
  claim every entry: Entry {
    if entry.id == id and @holds(entry) { result == entry }
  }

  claim (result is none) == not @pairs.any(row => row.has(id))

  (try @pair_with(id)).entries().first_where(entry => entry.id == id)
}

pub fn Merge.is_chosen(self, id: Int) -> Bool { @order.has(id) }

pub fn Merge.lesson(self) -> List<Entry> {
  claim result.size == @order.size
  claim every at in 0..result.size { result[at].id == @order[at] and @holds(result[at]) }
  claim result.all_distinct(entry => entry.id)
  claim every entry: Entry {
    result.has(entry) == (@holds(entry) and @order.has(entry.id))
  }

  @order.map(id => @entry(id) else panic("only an entry can be chosen"))
}

// When the lesson ends, with its breaks.
pub spec fn Merge.ends_at(self) -> Int { timetable.pace_after(sections_of(@lesson()), @day).now }

pub fn Merge.review(self) -> Review {
  claim result.lesson == sections_of(@lesson()) and result.day == @day
  claim result.timetable == timetable.plan(sections_of(@lesson()), @day)
  claim result.timetable.end() == @ends_at()
  claim result.open_differences == @pairs.count(row => {
    not row.is_settled
      and not (row.left is some(left)
        and row.right is some(right)
        and left.section.is_same_as(right.section))
  })

  Review(sections_of(@lesson()), @day, @pairs.count(row => row.is_open()))
}

// Every idea and file that either version mentions, in each way that it was typed.
pub fn Merge.names(self) -> List<Text> {
  sections = sections_of(@entries(:left) + @entries(:right))
  Set.of(sections.flat_map(listed => listed.provides_as_typed() + listed.needs_as_typed()))
    .into_list()
}

// Adds an entry to the lesson, after its partner or else the nearest chosen pair above it, unless
// it's a closing section.
fn Merge.place(edit self, id: Int) {
  proved require may_be_chosen(@pairs, id)
  claim identical(self, Merge { ..old self, order: @order })
  claim every other: Int {
    @order.has(other) == (other == id or (old @order).has(other))
  }

  if not @is_chosen(id) { @order.insert(@place_for(id), id) }
}

fn Merge.place_for(self, id: Int) -> Int {
  claim 0 <= result <= @order.size

  row = @pairs.find_where(listed => listed.has(id)) else panic("only an entry can be placed")
  if @joins_at_the_end(id, @pairs[row]) { return @order.size }

  for above in reverse @pairs[..row + 1] {
    if @order.find_last_where(chosen => above.has(chosen)) is some(at) { return at + 1 }
  }

  0
}

// Whether each need that some order of the lesson could meet is met by this one.
spec fn is_arranged(lesson: [Entry]) -> Bool {
  every entry in lesson {
    every name in entry.section.needs {
      if can_teach(lesson.map(other => other.section), name) { not lacks(lesson, entry.id, name) }
    }
  }
}

// Moves each section after those that it needs.
fn Merge.arrange(edit self) {
  claim identical(self, Merge { ..old self, order: @order })
  claim every id: Int { @order.has(id) == (old @order).has(id) }
  claim is_arranged(@lesson())
  claim if is_in_teaching_order(sections_of((old self).lesson())) { @order == old @order }

  lesson = @lesson()
  positions = ordering.teaching_order(sections_of(lesson))
  @order = positions.map(position => @order[position])
  proof teaching_order_arranges(lesson, positions, @lesson())
}

// Real work never comes near this, and it leaves room for more ids than anyone could add.
const most_ids = 1 << 53

// Whether the parts agree with each other, which a file that was edited by hand may not.
pub fn Merge.is_intact(self) -> Bool {
  ids = @pairs.flat_map(row => row.entries()).map(entry => entry.id)
  settled = @pairs.filter(row => not row.is_open()).flat_map(row => row.options())
  Set.of(ids).size == ids.size
    and ids.all(id => id < @next_id)
    and @next_id <= most_ids
    and Set.of(@order).size == @order.size
    and @order.all(id => settled.any(entry => entry.id == id))
    and Side.all.all(side => @is_numbered(side))
}

fn Merge.is_numbered(self, side: Side) -> Bool {
  entries = @entries(side)
  entries.all(entry => entry.side == side)
    and entries.map(entry => entry.position) == List.filled_by(entries.size, position => position)
}
