// Keeping a section last that both versions end with.
import ../example/example { maya, tomas }
import ./helpers {
  Idea, Sketch, Step, example_merge, id_of, lesson_of, merge_of, section_of, take_step, titles_of,
}

test "Wrap-up is ahead of a section that needs it, and last again once that's replaced" {
  wrap_up = section_of("Wrap-up", 10, gives: "feedback")
  var merge = merge_of(
    [section_of("Survey", 5, needs: "feedback"), wrap_up],
    [section_of("Survey", 10), wrap_up],
  )
  merge.choose(id_of(merge, "Survey"), :only(:left))
  expect titles_of(merge.lesson()) == ["Wrap-up", "Survey"]
  merge.choose(id_of(merge, "Survey"), :only(:right))
  expect titles_of(merge.lesson()) == ["Survey", "Wrap-up"]
}

test "a Wrap-up that was dragged stays put through later choices, until it's put back" {
  var merge = example_merge(), longer = tomas
  longer.sections[11].minutes = 15
  merge.revise(:right, longer)
  merge.settle_rest(:left)
  wrap_up = id_of(merge, "Wrap-up")
  merge.move(wrap_up, id_of(merge, "Tally the whole survey"))
  merge.choose(id_of(merge, "Searching with grep"), :only(:right))
  merge.choose(wrap_up, :only(:right))
  expect titles_of(merge.lesson())[11..] == ["Wrap-up", "Tally the whole survey"]

  merge.choose(wrap_up, :neither)
  merge.choose(wrap_up, :only(:left))
  expect titles_of(merge.lesson())[11..] == ["Tally the whole survey", "Wrap-up"]
}

test "two Wrap-ups that are revised to be the same go last" {
  var merge = example_merge(), (hers, his) = (maya, tomas)
  merge.settle_rest(:right)
  hers.sections[11].minutes = 15
  his.sections[11].minutes = 15
  merge.revise(:left, hers)
  merge.revise(:right, his)
  expect titles_of(merge.lesson()).last() == "Wrap-up"
}

test "Wrap-up goes last even if it's been paired with something else" {
  hello = section_of("Hello", 5)
  var merge = merge_of(
    [section_of("Loops", 5, gives: "for"), hello, section_of("Wrap-up", 10)],
    [hello, section_of("Wrap-up", 15, gives: "for")],
  )
  merge.settle_rest(:right)
  expect titles_of(merge.lesson()) == ["Hello", "Wrap-up"]
}

test "a shared section isn't sent last for having the title of the other version's last" {
  (loops, short) = (section_of("Loops", 30), section_of("Questions", 5))
  his = [short, loops, section_of("Questions", 10)]
  var merge = merge_of([loops, short], his)
  merge.settle_rest(:right)
  merge.follow(:right)
  expect sections_of(merge.lesson()) == his
}

// Which versions have a section, and its rank in the right one's order.
data Placed { sketch: Sketch, only_in: Side?, rank: u8 }

// A step that changes what's in the lesson or its order, other than by dragging.
type Decision = Step
  where it is :choose(_, _) | :supply(_) | :leave_out(_) | :settle_rest(_) | :follow(_)

// Both end with a Wrap-up. The rest is in two orders, and some of it in just one version.
fn merge_with_wrap_up(drawn: [Placed], hers: Section, his: Section) -> Merge {
  parts = lesson_of(drawn.map(placed => placed.sketch))
  places = List.filled_by(parts.size, at => at)
  left = places.filter(at => drawn[at].only_in != :right)
  right = places.filter(at => drawn[at].only_in != :left).sorted_by(at => drawn[at].rank)
  merge_of(left.map(at => parts[at]) + [hers], right.map(at => parts[at]) + [his])
}

test "all that comes after a section that's last in both versions rests on it" (
  drawn: List<Placed>,
  wrap_up_gives: Idea?,
  his_gives: Idea?,
  is_the_same: Bool,
  decisions: List<Decision>,
) {
  hers = section_of("Wrap-up", 10, gives: wrap_up_gives?.name else "")
  his = if is_the_same { hers } else { section_of("Wrap-up", 15, gives: his_gives?.name else "") }
  var merge = merge_with_wrap_up(drawn.first_items(6), hers, his)
  entry_count = merge.entries(:left).size + merge.entries(:right).size
  for decision in decisions.first_items(10) {
    before = merge.lesson()
    take_step(edit merge, decision, ids: entry_count)

    // A step that only takes sections out moves none.
    if merge.lesson() == before.filter(entry => merge.is_chosen(entry.id)) { continue }

    lesson = sections_of(merge.lesson())
    start = lesson.find_where(listed => listed.title == "Wrap-up") else continue
    for at in start + 1..lesson.size {
      given = lesson[start..at].flat_map(listed => listed.provides)
      expect lesson[at].title == "Wrap-up" or lesson[at].needs.any(name => given.has(name))
    }
  }
}
