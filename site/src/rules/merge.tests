import ../example/example { maya, tomas }
import ./agenda
import ./helpers {
  Id, Idea, Sketch, Step, example_merge, id_of, lesson_of, merge_of, section_of, take_step,
  titles_of,
}

const shared: List<Text> = ["Welcome and setup", "Making and moving files", "Wrap-up"]

test "a new merge holds what both versions share, and leaves the rest open" {
  merge = example_merge()
  expect titles_of(merge.lesson()) == shared
  expect merge.review().open_differences == 13
  expect merge.version(:left) == maya and merge.version(:right) == tomas
  expect merge.is_intact()
}

test "the other version's extras are listed after what they follow there" {
  expect titles_of(example_merge().pairs[..6].map(row => row.first())) == [
    "Welcome and setup",
    "Finding your way around",
    "Treasure hunt",
    "Searching with grep",
    "Spot the owls",
    "Making and moving files",
  ]
}

test "changing a shared section in one version makes it a difference" {
  var merge = example_merge(), longer = tomas
  longer.sections[0].minutes = 20
  merge.revise(:right, longer)
  expect titles_of(merge.lesson()) == shared[1..]
  expect merge.review().open_differences == 14

  merge.revise(:right, tomas)
  expect merge == example_merge()
}

test "a pair that's split stays apart through a revision, and can be joined again" {
  var merge = example_merge()
  (loops, other) = (id_of(merge, "Loops"), id_of(merge, "Loops inside scripts"))
  merge.split(loops)
  merge.revise(:left, maya)
  expect merge.review().open_differences == 14

  merge.join(other, loops)
  expect merge == Merge { ..example_merge(), by_hand: [Link { left: loops, right: other }] }
}

test "a pair that's made by hand stands through a change, until one of them has a copy" {
  var merge = example_merge(), revised = tomas
  (wildcards, finding) = (id_of(merge, "Wildcards"), id_of(merge, "Finding files"))
  merge.join(wildcards, finding)
  revised.sections[9].minutes = 30
  merge.revise(:right, revised)
  expect partner_of(merge, wildcards)?.id == finding

  revised.sections.push(maya.sections[4])
  merge.revise(:right, revised)
  expect merge.is_shared(wildcards) and partner_of(merge, finding) is none
}

test "only singles from opposite sides can be joined" {
  var merge = example_merge()
  merge.join(id_of(merge, "Wildcards"), id_of(merge, "Treasure hunt"))
  merge.join(id_of(merge, "Loops"), id_of(merge, "Finding files"))
  expect merge == example_merge()
}

test "two instructors with the same name can be told apart" {
  merge = Merge(maya, maya)
  expect (merge.name(:left), merge.name(:right)) == ("Maya 1", "Maya 2")
  expect sections_of(merge.lesson()) == maya.sections
}

test "a section brings its own instructor's groundwork, in an order that can be taught" {
  var merge = example_merge()
  id = id_of(merge, "The busiest site")
  groundwork: List<Text> = ["Finding your way around", "Wildcards", "Pipes and filters"]
  expect titles_of(merge.effects_of(id, :only(:left)).brings) == groundwork

  merge.choose(id, :only(:left))
  expect titles_of(merge.lesson()) == [
    "Welcome and setup",
    "Finding your way around",
    "Making and moving files",
    "Wildcards",
    "Pipes and filters",
    "The busiest site",
    "Wrap-up",
  ]
  expect merge.review().open_differences == 9
}

test "with both takes kept, one's groundwork isn't brought if the other's covers it" {
  var merge = example_merge()
  merge.choose(id_of(merge, "The busiest site"), :both)

  // Only Tomás's way in teaches tab completion, and it teaches all that Maya's does.
  expect titles_of(merge.lesson()) == [
    "Welcome and setup",
    "Navigating the file system",
    "Searching with grep",
    "Spot the owls",
    "Making and moving files",
    "Wildcards",
    "Pipes and filters",
    "The busiest site",
    "The busiest site for owls",
    "Wrap-up",
  ]
}

test "with both takes kept, each still brings its own instructor's groundwork" {
  var merge = merge_of(
    [
      section_of("Paths", 5, gives: "ls"),
      section_of("Editors", 5, gives: "nano"),
      section_of("Drill", 5, needs: "ls"),
    ],
    [
      section_of("Listing", 5, gives: "ls"),
      section_of("Nano", 5, gives: "nano"),
      section_of("Drill", 5, needs: "nano"),
    ],
  )
  merge.choose(id_of(merge, "Drill"), :both)
  expect titles_of(merge.lesson()) == ["Paths", "Nano", "Drill", "Drill"]
}

test "nothing comes along that the other instructor's section already covers" {
  var merge = example_merge()
  merge.choose(id_of(merge, "Navigating the file system"), :only(:right))
  expect merge.effects_of(id_of(merge, "Treasure hunt"), :only(:left)).brings.is_empty()
}

test "a section that was turned down isn't brought back while another would do" {
  var merge = example_merge()
  hers = id_of(merge, "Finding your way around")
  merge.split(hers)
  merge.choose(hers, :neither)
  brought = merge.effects_of(id_of(merge, "Treasure hunt"), :only(:left)).brings
  expect titles_of(brought) == ["Navigating the file system"]
}

test "switching sides says what it would strand, and supplying that keeps both" {
  var merge = example_merge()
  (owls, paths) = (id_of(merge, "Spot the owls"), id_of(merge, "Finding your way around"))
  merge.choose(owls, :only(:right))
  expect titles_of(merge.effects_of(paths, :only(:left)).strands) == ["Spot the owls"]

  merge.choose(paths, :only(:left))
  expect merge.review().gaps.map(gap => gap.name) == ["tab completion"]
  merge.supply(owls)
  expect merge.review().gaps.is_empty()
  expect merge.choice_in(merge.pair_with(paths) else panic("it's there")) == :both
}

test "two sections that would each wait for the other bring a way in" {
  var merge = example_merge()
  merge.settle_rest(:left)
  id = id_of(merge, "Loops inside scripts")
  expect titles_of(merge.effects_of(id, :only(:right)).brings) == ["Writing scripts"]
}

test "settling everything one instructor's way gives back their lesson" {
  var merge = example_merge()
  side = each(Side.left, Side.right)
  merge.settle_rest(side)
  merge.follow(side)
  expect sections_of(merge.lesson()) == merge.version(side).sections
  expect merge.review().is_ready()
}

test "settling the rest one way keeps that instructor's take, even if its rival has to come too" {
  var merge = merge_of(
    [
      section_of("Paths", 5, gives: "cd"),
      section_of("Drill", 5, needs: "cd"),
      section_of("Loops", 5, gives: "for"),
    ],
    [section_of("Loops", 5, gives: "while, cd")],
  )
  merge.choose(id_of(merge, "Paths"), :neither)
  merge.settle_rest(:left)
  expect merge.is_chosen(id_of(merge, "Loops"))
}

test "a revision reopens only the sections that it changes" {
  var merge = example_merge(), longer = maya
  merge.settle_rest(:left)
  longer.sections[2].minutes = 20
  merge.revise(:left, longer)
  expect titles_of(merge.pairs.filter(row => row.is_open()).map(row => row.first()))
    == ["Treasure hunt"]
  expect merge.lesson().size == 11
}

test "deleting one of several sections with the same title leaves the others as they were" {
  drills = [section_of("Exercise", 10), section_of("Exercise", 20), section_of("Exercise", 30)]
  var merge = merge_of(drills, drills)
  merge.revise(:left, Version { ..merge.version(:left), sections: copy drills[1..] })
  expect sections_of(merge.lesson()) == drills[1..]
  expect merge.review().open_differences == 1
}

test "two takes that are rewritten to be the same are taught once" {
  var merge = example_merge()
  (hers, his) =
    (id_of(merge, "Finding your way around"), id_of(merge, "Navigating the file system"))
  merge.choose(hers, :both)
  merge.rewrite(his, maya.sections[1])
  expect titles_of(merge.lesson()).count(title => title == "Finding your way around") == 1
}

test "no steps leave a merge in pieces, and it's saved whole" (steps: List<Step>) {
  var merge = example_merge()
  for step in steps.first_items(12) {
    take_step(edit merge, step)
    expect merge.is_intact()
  }

  expect json.try_decode<Merge>(json.encode(merge)) == merge
}

test "a section that's just been chosen has all that it needs" (steps: List<Step>, id: Id) {
  var merge = example_merge()
  for step in steps.first_items(8) {
    if step is not (:revise(_, _) | :copy_over(_, _)) { take_step(edit merge, step) }
  }

  entry = merge.entry(id) else return
  merge.choose(id, :only(entry.side))
  at = sections_of(merge.lesson()).find(entry.section) else panic("it wasn't added")
  expect not merge.review().gaps.any(gap => gap.position == at)
}

test "whichever of the listed cuts are made, no section loses what it had" (
  steps: List<Step>,
  picks: List<Bool>,
) {
  var merge = example_merge()
  merge.settle_rest(:right)
  for step in steps.first_items(8) { take_step(edit merge, step) }

  var taken = List<Int>()
  for at, cut in agenda.safe_cuts(merge) {
    if picks.get(at) else true { taken.push(cut.entries[0].id) }
  }

  (before, size) = (merge.unmet_needs(), merge.lesson().size)
  merge.leave_out(taken)
  expect merge.lesson().size == size - taken.size
  expect merge.unmet_needs().all(need => before.has(need))
}

test "a revision is taken in whole, and nothing that it changes stays settled" (
  steps: List<Step>,
  side: Side,
  edits: List<Edit>,
) {
  var merge = example_merge()
  for step in steps.first_items(4) { take_step(edit merge, step) }
  merge.settle_rest(side)
  (before, revised) = (copy merge, edited(merge.version(side), edits))
  merge.revise(side, revised)
  expect merge.version(side) == revised
    and merge.version(side.other()) == before.version(side.other())

  for row in merge.pairs {
    was = before.pair_with(row.first().id)
    if was is some(same) and contents(same) == contents(row) {
      expect merge.choice_in(row) == before.choice_in(same)
    } else {
      expect row.is_open() or row.is_shared()
    }
  }
}

// This knows a section by what it says, as its instructor does, and not by its id.
test "a section that a revision leaves alone keeps its partner and its choice" (
  side: Side,
  edits: List<Edit>,
) {
  var merge = example_merge()
  for entry in merge.entries(side) {
    merge.rewrite(entry.id, Section { ..entry.section, title: "Part {entry.position % 3}" })
  }

  merge.settle_rest(side)
  (before, revised) = (copy merge, edited(merge.version(side), edits))
  merge.revise(side, revised)
  expect merge.version(side) == revised
  for entry in before.entries(side) {
    if not revised.sections.has(entry.section) { continue }
    was = before.pair_with(entry.id) else panic("it was there")
    expect merge.pairs.any(row => {
      sections_of(row.entries()) == sections_of(was.entries())
        and merge.choice_in(row) == before.choice_in(was)
    })
  }
}

type Edit = drop(u8) | lengthen(u8) | rename(u8) | need_more(u8) | swap(u8, u8) | repeat(u8)

fn edited(original: Version, edits: [Edit]) -> Version {
  var sections = copy original.sections
  for change in edits.first_items(4) {
    size = sections.size
    if size == 0 { break }

    match change {
      :drop(at) => _ = sections.remove(at % size)
      :lengthen(at) => sections[at % size].minutes += 5
      :rename(at) => sections[at % size].title += " again"
      :need_more(at) => sections[at % size].needs.push_unique("ssh")
      :swap(at, other) => sections.swap(at % size, other % size)
      :repeat(at) => sections.push(copy sections[at % size])
    }
  }

  Version { ..original, sections }
}

fn contents(row: Pair) -> List<(Int, Section)> {
  row.entries().map(entry => (entry.id, entry.section))
}

test "only a revision or an edit changes what either instructor wrote" (steps: List<Step>) {
  var merge = example_merge()
  for step in steps.first_items(12) {
    if step is not (:revise(_, _) | :copy_over(_, _)) { take_step(edit merge, step) }
  }

  expect merge.version(:left) == maya and merge.version(:right) == tomas
}

test "the pencil changes one take on a section, and leaves its rival and the lesson's order alone" {
  var merge = example_merge(), (hers, his) = (maya, tomas)
  merge.choose(id_of(merge, "Loops"), :both)
  order = titles_of(merge.lesson())
  side = each(Side.left, Side.right)
  edit changed = if side == :left { hers.sections[7] } else { his.sections[8] }
  changed.minutes = 7
  merge.rewrite(id_of(merge, changed.title), changed)
  expect merge.version(:left) == hers and merge.version(:right) == his
  expect titles_of(merge.lesson()) == order
}

test "a section that's moved goes just ahead of the one named, or else to the end" {
  var merge = example_merge()
  (welcome, wrap_up) = (id_of(merge, shared[0]), id_of(merge, shared[2]))
  merge.move(welcome, wrap_up)
  expect titles_of(merge.lesson()) == [shared[1], shared[0], shared[2]]
  merge.move(welcome, none)
  expect titles_of(merge.lesson()) == [shared[1], shared[2], shared[0]]
}

test "a section takes its rival's place, even one that was moved by hand" {
  var merge = example_merge()
  hers = id_of(merge, "Finding your way around")
  merge.choose(hers, :only(:left))
  merge.leave_out([id_of(merge, shared[1])])
  merge.move(hers, none)
  merge.choose(hers, :only(:right))
  expect titles_of(merge.lesson()) == [shared[0], shared[2], "Navigating the file system"]
}

test "the lesson has the title of the version on the left" {
  expect Merge(maya, Version { ..tomas, title: "Bash" }).title() == maya.title
}

test "the pairs stay in the order that was followed, through later changes to them" {
  var merge = example_merge()
  merge.follow(:right)
  merge.split(id_of(merge, "Loops"))
  expect sections_of(merge.pairs.filter_map(row => row.right)) == tomas.sections
}

test "a pair reports the choice that was made in it" {
  var merge = example_merge()
  id = id_of(merge, "Finding your way around")
  choice = each(Choice.only(:left), Choice.only(:right), Choice.both, Choice.neither)
  merge.choose(id, choice)
  expect merge.choice_in(merge.pair_with(id) else panic("it's there")) == choice
}

// Which versions have a section, and its rank in the right one's order.
data Placed { sketch: Sketch, only_in: Side?, rank: u8 }

type Decision = choose(u8, Choice) | supply(u8) | leave_out(u8) | settle_rest(Side) | follow(Side)

// Both end with a Wrap-up. The rest is in two orders, and some of it in just one version.
fn merge_with_wrap_up(drawn: [Placed], hers: Section, his: Section) -> Merge {
  parts = lesson_of(drawn.map(placed => placed.sketch))
  places = List.filled_by(parts.size, at => at)
  left = places.filter(at => drawn[at].only_in != :right)
  right = places.filter(at => drawn[at].only_in != :left).sorted_by(at => drawn[at].rank)
  merge_of(left.map(at => parts[at]) + [hers], right.map(at => parts[at]) + [his])
}

test "all that comes after a section that's last in both versions rests on it" (
  drawn: List<Placed>,
  wrap_up_gives: Idea?,
  his_gives: Idea?,
  is_the_same: Bool,
  decisions: List<Decision>,
) {
  hers = section_of("Wrap-up", 10, gives: wrap_up_gives?.name else "")
  his = if is_the_same { hers } else { section_of("Wrap-up", 15, gives: his_gives?.name else "") }
  var merge = merge_with_wrap_up(drawn.first_items(6), hers, his)
  ids = (merge.entries(:left) + merge.entries(:right)).map(entry => entry.id)
  for decision in decisions.first_items(10) {
    before = merge.lesson()
    match decision {
      :choose(at, choice) => merge.choose(ids[at % ids.size], choice)
      :supply(at) => merge.supply(ids[at % ids.size])
      :leave_out(at) => merge.leave_out([ids[at % ids.size]])
      :settle_rest(side) => merge.settle_rest(side)
      :follow(side) => merge.follow(side)
    }

    // A step that only takes sections out moves none.
    if merge.lesson() == before.filter(entry => merge.is_chosen(entry.id)) { continue }

    lesson = sections_of(merge.lesson())
    start = lesson.find_where(listed => listed.title == "Wrap-up") else continue
    for at in start + 1..lesson.size {
      given = lesson[start..at].flat_map(listed => listed.provides)
      expect lesson[at].title == "Wrap-up" or lesson[at].needs.any(name => given.has(name))
    }
  }
}

test "Wrap-up is ahead of a section that needs it, and last again once that's replaced" {
  wrap_up = section_of("Wrap-up", 10, gives: "feedback")
  var merge = merge_of(
    [section_of("Survey", 5, needs: "feedback"), wrap_up],
    [section_of("Survey", 10), wrap_up],
  )
  merge.choose(id_of(merge, "Survey"), :only(:left))
  expect titles_of(merge.lesson()) == ["Wrap-up", "Survey"]
  merge.choose(id_of(merge, "Survey"), :only(:right))
  expect titles_of(merge.lesson()) == ["Survey", "Wrap-up"]
}

test "a Wrap-up that was dragged stays put through later choices, until it's put back" {
  var merge = example_merge(), longer = tomas
  longer.sections[11].minutes = 15
  merge.revise(:right, longer)
  merge.settle_rest(:left)
  wrap_up = id_of(merge, "Wrap-up")
  merge.move(wrap_up, id_of(merge, "Tally the whole survey"))
  merge.choose(id_of(merge, "Searching with grep"), :only(:right))
  merge.choose(wrap_up, :only(:right))
  expect titles_of(merge.lesson())[11..] == ["Wrap-up", "Tally the whole survey"]

  merge.choose(wrap_up, :neither)
  merge.choose(wrap_up, :only(:left))
  expect titles_of(merge.lesson())[11..] == ["Tally the whole survey", "Wrap-up"]
}

test "two Wrap-ups that are revised to be the same go last" {
  var merge = example_merge(), (hers, his) = (maya, tomas)
  merge.settle_rest(:right)
  hers.sections[11].minutes = 15
  his.sections[11].minutes = 15
  merge.revise(:left, hers)
  merge.revise(:right, his)
  expect titles_of(merge.lesson()).last() == "Wrap-up"
}

test "Wrap-up goes last even if it's been paired with something else" {
  hello = section_of("Hello", 5)
  var merge = merge_of(
    [section_of("Loops", 5, gives: "for"), hello, section_of("Wrap-up", 10)],
    [hello, section_of("Wrap-up", 15, gives: "for")],
  )
  merge.settle_rest(:right)
  expect titles_of(merge.lesson()) == ["Hello", "Wrap-up"]
}

test "a shared section isn't sent last for having the title of the other version's last" {
  (loops, short) = (section_of("Loops", 30), section_of("Questions", 5))
  his = [short, loops, section_of("Questions", 10)]
  var merge = merge_of([loops, short], his)
  merge.settle_rest(:right)
  merge.follow(:right)
  expect sections_of(merge.lesson()) == his
}

// A talk, and what becomes of the Questions after it. Every Questions is the very same section.
type Questions = absent | kept | left_out
data Talk { questions: Questions, is_revised: Bool, is_longer: Bool }

fn talks_with_questions(talks: [Talk], has_questions: fn(Talk) -> Bool) -> List<Section> {
  var sections = List<Section>()
  for at, talk in talks {
    sections.push(section_of("Talk{at}", 20))
    if has_questions(talk) { sections.push(section_of("Questions", 5)) }
  }

  sections
}

test "each copy of a section keeps its own place and choice, as others are deleted or added" (
  drawn: List<Talk>,
  is_deleting: Bool,
  first: Side,
) {
  talks = drawn.first_items(6)
  full = talks_with_questions(talks, talk => talk.questions != :absent)
  fewer = talks_with_questions(talks, talk => talk.questions != :absent and not talk.is_revised)
  var (before, after) = if is_deleting { (full, fewer) } else { (fewer, full) }
  var merge = merge_of(before, before)
  for at, talk in talks {
    if talk.questions == :left_out and (is_deleting or not talk.is_revised) {
      place = before.find(section_of("Talk{at}", 20)) else panic("it's there")
      merge.choose(merge.entries(:left)[place + 1].id, :neither)
    }
  }

  // Only a copy that was there before can have been left out.
  var expected = talks_with_questions(talks, talk => {
    if talk.is_revised {
      not is_deleting and talk.questions != :absent
    } else {
      talk.questions == :kept
    }
  })

  // The talks that tell the copies apart may change in the same revision.
  for at, talk in talks {
    if not talk.is_longer { continue }
    for edit listed in after {
      if listed.title == "Talk{at}" { listed.minutes = 25 }
    }

    for edit listed in expected {
      if listed.title == "Talk{at}" { listed.minutes = 25 }
    }
  }

  for side in [first, first.other()] {
    merge.revise(side, Version { ..merge.version(side), sections: after })
  }

  expect sections_of(merge.lesson()) == expected and merge.review().open_differences == 0
}

test "a section that one version has more copies of is paired with those in the same places" (
  drawn: List<Talk>,
  side: Side,
) {
  talks = drawn.first_items(6)
  full = talks_with_questions(talks, talk => talk.questions != :absent)
  fewer = talks_with_questions(talks, talk => talk.questions != :absent and not talk.is_revised)
  merge = if side == :left { merge_of(full, fewer) } else { merge_of(fewer, full) }
  expect sections_of(merge.lesson()) == fewer
}

// There are so few of these that they're often the same, or alike by their titles or their ideas.
type Title = setup | welcome | loops
data Stock { title: Title, is_long: Bool, gives_data: Bool }
type Move = apply(Side, List<Stock>) | lengthen(Side, u8) | join(u8, u8) | split(u8) | settle(Side)

fn stock_sections(stock: [Stock]) -> List<Section> {
  stock.first_items(4).map(drawn => {
    section_of(
      drawn.title.name,
      if drawn.is_long { 15 } else { 10 },
      gives: if drawn.gives_data { "data" } else { "" },
    )
  })
}

fn partner_of(merge: Merge, id: Int) -> Entry? {
  (try merge.pair_with(id)).entries().first_where(entry => entry.id != id)
}

// Whether a first pairing would give `section` this partner, if the only other were `rival`.
fn prefers(section: Section, partner: Section?, rival: Section) -> Bool {
  taken = partner else return pairing.related([section], [rival], (_, _) => true).is_empty()
  pairing.related([section], [taken, rival], (_, _) => true) == [(0, 0)]
}

test "an Apply pairs the copies, then keeps what was done by hand, and pairs changes afresh" (
  hers: List<Stock>,
  his: List<Stock>,
  moves: List<Move>,
) {
  var merge = merge_of(stock_sections(hers), stock_sections(his))

  // The left and right ids that were joined or split by hand, and that no Apply has overruled.
  var by_hand = List<(Int, Int)>()
  for move in moves.first_items(10) {
    before = copy merge
    match move {
      :apply(side, stock) => merge.revise(side, Version { ..maya, sections: stock_sections(stock) })
      :lengthen(side, at) => merge.revise(side, edited(merge.version(side), [:lengthen(at)]))
      :join(at, other) => {
        left = merge.singles(:left).get(at % 2) else continue
        right = merge.singles(:right).get(other % 2) else continue
        merge.join(left.id, right.id)
        by_hand.push_unique((left.id, right.id))
      }
      :split(at) => {
        row = copy (merge.pairs
            .filter(pair => not pair.is_single() and not pair.is_shared())
            .get(at % 2)
          else continue)
        merge.split(row.first().id)
        by_hand.push_unique((row.entries()[0].id, row.entries()[1].id))
      }
      :settle(side) => merge.settle_rest(side)
    }

    if move is :apply(_, _) | :lengthen(_, _) { check_pairs(before, merge, edit by_hand) }
  }
}

fn check_pairs(before: Merge, after: Merge, edit by_hand: List<(Int, Int)>) {
  for left in after.entries(:left) {
    for right in after.entries(:right) {
      expect left.section != right.section or after.is_shared(left.id) or after.is_shared(right.id)
    }
  }

  for (left, right) in copy by_hand {
    is_whole = after.entry(left) is not none and after.entry(right) is not none
    if is_whole
        and (partner_of(before, left)?.id == right) == (partner_of(after, left)?.id == right) {
      continue
    }

    expect not is_whole or after.is_shared(left) or after.is_shared(right)
    by_hand.retain(link => link != (left, right))
  }

  for entry in after.entries(:left) + after.entries(:right) {
    (had, partner) = (partner_of(before, entry.id), partner_of(after, entry.id))
    row = after.pair_with(entry.id) else panic("it has a pair")
    if had?.id != partner?.id { expect not row.is_settled }

    is_changed = before.entry(entry.id)?.section != entry.section
    if not is_changed or by_hand.any(link => link.0 == entry.id or link.1 == entry.id) { continue }
    if partner is some(found) {
      expect prefers(entry.section, found.section, section_of("Other", 1))
    }

    for single in after.singles(entry.side.other()) {
      expect prefers(entry.section, partner?.section, single.section)
    }
  }
}
