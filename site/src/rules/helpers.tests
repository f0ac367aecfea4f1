import ../example/example { maya }
import ./merge { Merge }
import ./pair { Choice, Entry, Side }
import ./section { Section, Minutes, names_in }
import ./version { Version }

pub fn section_of(
  title: Str,
  minutes: Minutes,
  gives: Str = "",
  needs: Str = "",
  is_exercise: Bool = false,
  is_essential: Bool = false,
) -> Section {
  var made = Section(title, minutes)
  (made.is_exercise, made.is_essential) = (is_exercise, is_essential)
  made.set_provides(names_in(gives))
  made.set_needs(names_in(needs))
  made
}

pub fn lasting(minutes: Minutes, take listed: Section) -> Section {
  listed.minutes = minutes
  listed
}

pub fn essential(take listed: Section) -> Section {
  listed.is_essential = true
  listed
}

// Generated sections draw on just a few ideas, so that they often depend on each other.
pub type Idea = paths | pipes | loops | scripts
pub type Length = Int where 5 <= it <= 120

pub data Sketch {
  minutes: Length,
  gives: Idea?,
  also_gives: Idea?,
  needs: Idea?,
  also_needs: Idea?,
}

pub fn lesson_of(sketches: [Sketch]) -> List<Section> {
  var lesson = List<Section>()
  for at, sketch in sketches {
    gives = "{sketch.gives?.name else ""},{sketch.also_gives?.name else ""}"
    needs = "{sketch.needs?.name else ""},{sketch.also_needs?.name else ""}"
    lesson.push(section_of("Part {at}", sketch.minutes, gives, needs))
  }

  lesson
}

pub fn example_merge() -> Merge { example.start() }

// The sections that the example's two versions share.
pub const in_both: List<Text> = ["Welcome and setup", "Making and moving files", "Wrap-up"]

pub fn merge_of(hers: [Section], his: [Section]) -> Merge {
  Merge(
    Version { title: "Shell", instructor: "Ada", sections: copy hers },
    Version { title: "Shell", instructor: "Ben", sections: copy his },
  )
}

// Finds a section by its title. For one that both have, that's the left one.
pub fn id_of(merge: Merge, title: Str) -> Int {
  entries = merge.entries(:left) + merge.entries(:right)
  entries.first_where(entry => entry.section.title == title)?.id else panic("no “{title}”")
}

pub fn titles_of(entries: [Entry]) -> List<Text> { entries.map(entry => entry.section.title) }

pub type Edit = drop(u8) | lengthen(u8) | rename(u8) | need_more(u8) | swap(u8, u8) | repeat(u8)

pub fn edited(original: Version, edits: [Edit]) -> Version {
  var sections = copy original.sections
  for change in edits.first_items(4) {
    size = sections.size
    if size == 0 { break }

    match change {
      :drop(at) => _ = sections.remove(at % size)
      :lengthen(at) => sections[at % size].minutes += 5
      :rename(at) => sections[at % size].title += " again"
      :need_more(at) => sections[at % size].add_needs(["ssh"])
      :swap(at, other) => sections.swap(at % size, other % size)
      :repeat(at) => sections.push(copy sections[at % size])
    }
  }

  Version { ..original, sections }
}

// There are so few of these that they're often the same, or alike by their titles or their ideas.
pub type Title = setup | welcome | loops
pub data Stock { title: Title, is_long: Bool, gives_data: Bool }

pub fn stock_sections(stock: [Stock]) -> List<Section> {
  stock.first_items(4).map(drawn => {
    section_of(
      drawn.title.name,
      if drawn.is_long { 15 } else { 10 },
      gives: if drawn.gives_data { "data" } else { "" },
    )
  })
}

// Small numbers, so that most of them are the ids of the example's entries.
const drawn_ids = 26
pub type Id = Int where 0 <= it < drawn_ids

// All that can be done to a merge. A test that wants only some kinds narrows it with a `where`.
pub type Step =
  | choose(Id, Choice)
  | supply(Id)
  | leave_out(Id)
  | move(Id, Id?)
  | unpair(Id)
  | pair(Id, Id)
  | follow(Side)
  | settle_rest(Side)
  | copy_over(Id, Id)
  | apply_sketches(Side, List<Sketch>)
  | apply_stock(Side, List<Stock>)
  | apply_longer(Side, u8)

pub fn Step.is_apply(self) -> Bool {
  self is :apply_sketches(_, _) | :apply_stock(_, _) | :apply_longer(_, _)
}

// A step that isn't an Apply or the pencil.
pub type StepOnSameText = Step where not it.is_apply() and it is not :copy_over(_, _)

// A merge that's smaller than the example passes its number of `ids`, so that no step misses.
pub fn take_step(edit merge: Merge, step: Step, ids: Int = drawn_ids) {
  match step {
    :choose(id, choice) => merge.choose(id % ids, choice)
    :supply(id) => merge.supply(id % ids)
    :leave_out(id) => merge.leave_out([id % ids])
    :move(id, before) => merge.move(id % ids, before.map(other => other % ids))
    :unpair(id) => merge.unpair_by_hand(id % ids)
    :pair(id, other) => merge.pair_by_hand(id % ids, other % ids)
    :follow(side) => merge.follow(side)
    :settle_rest(side) => merge.settle_rest(side)
    :copy_over(id, other) => merge.rewrite(id % ids, merge.entry(other % ids)?.section else return)
    :apply_sketches(side, sketches) =>
      merge.revise(side, Version { ..maya, sections: lesson_of(sketches.first_items(6)) })
    :apply_stock(side, stock) =>
      merge.revise(side, Version { ..maya, sections: stock_sections(stock) })
    :apply_longer(side, at) => merge.revise(side, edited(merge.version(side), [:lengthen(at)]))
  }
}
