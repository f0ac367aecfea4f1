import test_tabs { BrowserTab, css, open_tab }
import ../rules/helpers { example_merge, id_of }
import ./page_steps { apply_as, apply_change, open_mayas_way, open_on, pair_of, timetable_of }

with test_tabs

test "a card says what must come along, and choosing it brings just that" {
  tab = open_tab("/")
  expect tab.texts(css("{pair_of("The busiest site")} .side-right .brings li"))
    == ["Navigating the file system", "Searching with grep", "Spot the owls", "Building pipelines"]
  expect tab.texts(css("{pair_of("The busiest site")} .brings strong"))
    == ["Brings along 1 h 10 min", "Brings along 1 h 35 min"]

  tab.click("Use Maya’s Wildcards")
  expect tab.is_visible("“Finding your way around” came along.")
  expect tab.texts(css(".take.chosen h3")) == [
    "Welcome and setup",
    "Finding your way around",
    "Making and moving files",
    "Wildcards",
    "Wrap-up",
  ]
  expect tab.texts(css("{pair_of("The busiest site")} .take.side-left .brings li"))
    == ["Pipes and filters"]
}

test "the names that only one of a pair has stand out" {
  tab = open_tab("/")
  expect tab.texts(css("{pair_of("Pipes and filters")} .differs"))
    == ["wildcards", "survey/", "counts.txt", "grep"]
}

test "a card warns of what it would strand, before and after" {
  tab = open_tab("/")
  tab.click("Use Maya’s The busiest site")
  expect tab.texts(css("{pair_of("Pipes and filters")} .strands"))
    == ["Using only this would strand “The busiest site”."]
  expect tab.texts(css("{pair_of("Pipes and filters")} .dependents"))
    == ["Needed for “The busiest site”."]
  tab.click("Use Tomás’s Building pipelines")
  expect tab.is_visible("That strands “The busiest site”.")
}

test "both takes can be kept, or neither" {
  tab = open_tab("/")
  tab.click("Both takes on Finding your way around")
  expect tab.count(css("{pair_of("Finding your way around")} .chosen")) == 2
  tab.click("Use Tomás’s Navigating the file system")
  expect tab.texts(css("{pair_of("Finding your way around")} .chosen h3"))
    == ["Navigating the file system"]
  tab.click("Neither take on Finding your way around")
  expect tab.count(css("{pair_of("Finding your way around")} .chosen")) == 0
    and tab.count(css(".pair.open")) == 12
}

test "a shared section can be left out and put back" {
  tab = open_tab("/")
  tab.click("Leave out Wrap-up")
  expect tab.count(css("{pair_of("Wrap-up")} .chosen")) == 0
  tab.click("Use the shared Wrap-up")
  expect tab.count(css("{pair_of("Wrap-up")} .chosen")) == 1
}

test "sections can be unpaired, and paired by hand" {
  tab = open_tab("/")
  tab.click("Unpair Loops")
  expect tab.texts(css("{pair_of("Loops")} h3")) == ["Loops"]
  tab.click("Pair Wildcards with")
  tab.click(css("[role=menuitem]", text: "Loops inside scripts"))
  expect tab.texts(css("{pair_of("Wildcards")} h3")) == ["Wildcards", "Loops inside scripts"]
}

test "settling the rest leaves earlier choices alone" {
  tab = open_tab("/")
  tab.click("Use Tomás’s Navigating the file system")
  tab.click("Settle the rest Maya’s way")
  expect tab.texts(css(".take.side-right.chosen h3")) == ["Navigating the file system"]
  expect tab.count(css(".pair.open")) == 0 and tab.is_disabled("Settle the rest Tomás’s way")
}

test "settling the rest says so if it brings back a section that was left out" {
  tab = open_tab("/")
  tab.click("Leave out Wildcards")
  tab.click("Settle the rest Maya’s way")
  expect tab.is_visible("“Wildcards” came along.")
}

test "pressing “In the lesson” on a section that lacks something adds nothing" {
  tab = open_tab("/")
  tab.click("Use the shared Making and moving files")
  expect tab.count(css(".take.chosen")) == 3 and tab.is_disabled("Undo")
}

test "each card's button brings along just what the card lists, whatever its state" {
  set_time_limit(120s)

  // This has cards that are open, passed over, one of both, and chosen with and without a gap.
  var merge = example_merge()
  merge.choose(id_of(merge, "The busiest site"), :both)
  merge.leave_out([id_of(merge, "Wildcards"), id_of(merge, "Searching with grep")])

  section = each(
    "Welcome and setup",
    "Finding your way around",
    "Making and moving files",
    "Wildcards",
    "Pipes and filters",
    "The busiest site",
    "Loops",
    "Spot the owls",
    "Building pipelines",
    "The busiest site for owls",
  )
  entry = merge.entry(id_of(merge, section)) else panic("it's in the example")
  row = merge.pair_with(entry.id) else panic("it has a pair")
  card = "#pair-{row.first().id} .take.side-{entry.side.name}"
  tab = open_on(merge)
  (before, listed) = (tab.texts(css(".take.chosen h3")), tab.texts(css("{card} .brings li")))
  tab.click(css("{card} .use"))
  added = tab.texts(css(".take.chosen h3"))
    .filter(title => not before.has(title) and title != entry.section.title)
  expect added.sorted() == listed.sorted()
}

// Ada's Setup is paired with the blank lesson's Welcome at first, since both make data.csv.
fn open_own_lesson(his_setup: Int) -> BrowserTab {
  rest = "- makes: data.csv\n## Loops (30 min)\n- needs: data.csv"
  tab = open_tab("/")
  tab.click("merge your own lesson")
  apply_as(tab, :left, "## Setup (10 min)\n{rest}")
  apply_as(tab, :right, "## Welcome (5 min)\n## Setup ({his_setup} min)\n{rest}")
  tab.click("Compare")
  tab
}

test "a section that's the same in both is paired with its copy, whatever it was paired with" {
  set_time_limit(300s)
  tab = open_own_lesson(10)
  expect tab.texts(css(".pair.shared h3")) == ["Setup", "Loops"]
  expect tab.texts(css(".pair.open h3")) == ["Welcome"]
  tab.click("Settle the rest Ben’s way")
  expect timetable_of(tab) == ["09:00 Welcome", "09:05 Setup", "09:15 Loops"]
}

test "a section that has changed is paired afresh" {
  set_time_limit(300s)
  tab = open_own_lesson(15)
  expect tab.texts(css(".pair:nth-child(1).open h3")) == ["Welcome"]
  expect tab.texts(css(".pair:nth-child(2).open h3")) == ["Setup", "Setup"]
}

test "a section that's copied into the other version is taught once, and its rival is reopened" {
  set_time_limit(300s)
  tab = open_mayas_way(:versions)
  pipes = tab.value("Maya’s version").split_text("## ").list()[6]
  apply_change(tab, "Tomás", "## Wrap-up", "## {pipes}## Wrap-up")
  tab.click("Compare")
  expect tab.texts(css(".pair.shared h3")).has("Pipes and filters")
  expect tab.texts(css(".pair.open h3")) == ["Building pipelines"]
  expect timetable_of(tab).filter(row => row.contains("Pipes")) == ["10:50 Pipes and filters"]
}

test "two sections that were unpaired stay apart when one changes, even after a reload" {
  set_time_limit(300s)
  tab = open_tab("/")
  tab.click("Unpair Pipes and filters")
  tab.reload()
  apply_change(tab, "Tomás", "Building pipelines (35 min", "Building pipelines (40 min")
  tab.click("Compare")
  expect tab.texts(css("{pair_of("Pipes and filters")} h3")) == ["Pipes and filters"]
  expect tab.texts(css("{pair_of("Building pipelines")} h3")) == ["Building pipelines"]
}

test "a handout that's opened as both versions has no difference, and each section once" {
  set_time_limit(120s)
  tab = open_tab("/")
  tab.click("Both takes on Finding your way around")
  tab.click("Settle the rest Maya’s way")
  before = timetable_of(tab)
  tab.click("Handout")
  tab.click("Download Markdown")
  tab.add_file("handout.md", "text/markdown", tab.downloads()[0].body)
  tab.click("Versions")
  for side in ["left", "right"] { tab.drop_files(css(".editor.side-{side}"), ["handout.md"]) }

  expect before.size == 13 and timetable_of(tab) == before
  expect tab.is_visible("Every difference is settled")
}

test "the pencil pairs nothing, and the next Apply pairs the copies that it made" {
  set_time_limit(300s)
  tab = open_tab("/")
  apply_as(tab, :left, "## Loops (30 min)\n## Pipes (30 min)")
  apply_as(tab, :right, "## Loops (35 min)\n## Pipes (30 min)")
  tab.click("Compare")
  tab.press_in("Unpair Loops", "enter")
  tab.press_in("Edit Ben’s Loops", "enter")
  tab.type("Minutes", "30")
  tab.press_in("Save", "enter")
  expect tab.texts(css(".pair.open:has(.absent) h3")) == ["Loops", "Loops"]
  expect tab.texts(css(".pair.open .minutes")) == ["30 min", "30 min"]
  expect tab.is_visible("2 differences to settle")

  apply_as(tab, :right, "## Loops (30 min)\n## Pipes (30 min)\n## Questions (5 min)")
  tab.click("Compare")
  expect tab.texts(css(".pair.shared h3")) == ["Loops", "Pipes"]
  expect tab.texts(css(".pair.shared .kind")) == ["Same in both", "Same in both"]
  expect tab.texts(css(".pair.open h3")) == ["Questions"]
}

test "a section that Apply gives a new title loses the partner that it was given by hand" {
  set_time_limit(300s)
  tab = open_tab("/")
  apply_as(tab, :left, "## Loops (30 min)\n## Pipes (30 min)\n## Wrap-up (10 min)")
  apply_as(tab, :right, "## Pipes (30 min)\n## Loops (35 min)\n## Feedback (15 min)")
  tab.click("Compare")
  tab.press_in("Pair Wrap-up with", "enter")
  tab.press_in(css("[role=menuitem]", text: "Feedback"), "enter")
  tab.press_in("Settle the rest Ben’s way", "enter")
  expect timetable_of(tab) == ["09:00 Loops", "09:35 Pipes", "10:05 Feedback"]

  apply_change(tab, "Ben", "Feedback", "Goodbye")
  tab.click("Compare")
  expect tab.texts(css(".pair.open:has(.absent) h3")).sorted() == ["Goodbye", "Wrap-up"]
  expect tab.is_visible("2 differences to settle")
}
