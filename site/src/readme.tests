// README.md's worked example has to run as it's shown.
import test_tabs { css, open_tab }

with test_tabs

const readme: Str = embed "../../README.md"

// The README's lines from the one after `opening` to the end of the list or table that follows it.
fn block_after(opening: Str) -> List<Text> {
  rest = readme.cut_text(opening).1 else panic("the README doesn't say “{opening}”")
  rest.split_text("\n\n").list()[1].lines().map(line => Text(line))
}

test "the README's two versions give its timetable and its cuts" {
  set_time_limit(180s)
  [_, adas, bens] = readme.split_text("```markdown\n").list() else panic("expected two versions")
  tab = open_tab("/")
  tab.click("merge your own lesson")
  for (name, block) in [("First instructor", adas), ("Second instructor", bens)] {
    tab.type("{name}’s version", block.cut_text("```").0)
    tab.press_in("Apply {name}’s changes", "enter")
  }

  tab.click("Compare")
  expect tab.texts(css(".take.chosen h3")) == ["Setup"]
    and tab.is_visible("4 differences to settle")
  tab.press_in("Use Ada’s Count the owls", "enter")
  expect tab.texts(css(".take.side-left.chosen h3")) == ["Setup", "Pipes", "Count the owls"]
  tab.press_in("Settle the rest Ben’s way", "enter")
  expect tab.texts(css(".verdict")) == ["Ready to teach"]

  tab.click("Timetable")
  cells = tab.texts(css(".slot :is(.clock, strong, .pause .what, .minutes)"))
  expect block_after("runs from 09:00 to 11:15")[2..]
    == cells.chunks(3).map(row => "| {row.join(" | ")} |")
  expect tab.has_text(css(".totals"), "09:00 to 11:15")

  safe = tab.texts(css("#safe-cuts :is(strong, small)")).chunks(2)
  expect block_after("two safe cuts") == safe.map(cut => "- {cut[0]}: {cut[1]}.")
  topics = tab.texts(css("#topic-cuts .offer :is(h3, p)")).chunks(3)
  expect block_after("two topic cuts") == topics.map(cut => "- {cut[0]}: {cut[1]}. {cut[2]}")
}
