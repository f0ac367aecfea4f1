import test_tabs { BrowserTab, css, open_tab }
import ../rules/pair { Side }
import ./page_steps { apply_as, apply_change, drag_up, timetable_of }

with test_tabs

test "a merge that one instructor saves opens in the other's browser" {
  hers = open_tab("/")
  hers.click("Use Maya’s Loops")
  hers.click("File")
  hers.click("Save this merge to a file")

  his = open_tab("/", browser: "his laptop")
  his.add_file("ours.json", "application/json", hers.downloads()[0].body)
  his.click("File")
  his.type("Open a saved merge", "ours.json")
  expect his.texts(css(".take.chosen h3")) == hers.texts(css(".take.chosen h3"))
  expect his.count(css(".take.chosen")) == 6
}

test "a file that isn't a merge changes nothing" {
  tab = open_tab("/")
  tab.add_file("other.json", "application/json", each(`{}`, `[1]`, "").bytes)
  tab.click("File")
  tab.type("Open a saved merge", "other.json")
  expect tab.is_visible("That isn’t a saved merge. Open Markdown under Versions.")
  expect tab.is_disabled("Undo")
}

test "starting afresh asks first if there's work to lose" {
  tab = open_tab("/")
  tab.click("Use Maya’s Loops")
  tab.click("merge your own lesson")
  tab.click("Cancel")
  expect tab.count(css(".take.chosen")) == 6

  tab.click("merge your own lesson")
  tab.click("Replace")
  expect tab.value("Second instructor’s version").starts_with("# Our lesson")
}

test "starting the example again clears half-typed text from the editors" {
  tab = open_tab("/")
  tab.click("Versions")
  tab.type("Maya’s version", "# Gi")
  tab.click("File")
  tab.click("Start the example again")
  tab.click("Replace")
  tab.click("Versions")
  expect tab.value("Maya’s version").starts_with("# The Unix Shell")
}

test "starting afresh twice clears the editors that are showing" {
  tab = open_tab("/")
  tab.click("merge your own lesson")
  tab.type("First instructor’s version", "# Gi")
  tab.click("File")
  tab.click("Start with your own lesson")
  tab.click("Replace")
  expect tab.value("First instructor’s version").starts_with("# Our lesson")
}

// The page saved this on 2027-01-09, after the steps of the next test. Such files are in use, so
// this one always has to open.
const saved_file: Str = embed "golden/shell.merge.json"

test "a merge is saved in the form that it's always had" {
  set_time_limit(300s)
  tab = open_tab("/")
  for (side, minutes) in [(Side.left, 30), (Side.right, 35)] {
    listing = "## Listing (20 min)\n- teaches: ls -F"
    apply_as(tab, side, "{listing}\n## Loops ({minutes} min)\n## Wrap-up (10 min)")
  }

  tab.click("Compare")
  tab.press_in("Unpair Loops", "enter")
  tab.press_in("Settle the rest Ada’s way", "enter")
  drag_up(tab, "Wrap-up")
  tab.click("File")
  tab.click("Save this merge to a file")
  expect tab.downloads()[0].text() == saved_file
}

fn open_file(text: Str) -> BrowserTab {
  tab = open_tab("/")
  tab.add_file("shell.merge.json", "application/json", text.bytes)
  tab.click("File")
  tab.type("Open a saved merge", "shell.merge.json")
  tab
}

test "a saved merge keeps its capitals, what was unpaired by hand, and what was dragged" {
  set_time_limit(300s)
  tab = open_file(saved_file)
  expect tab.texts(css(".take .name")) == ["ls -F"]
  expect timetable_of(tab) == ["09:00 Listing", "09:20 Wrap-up", "09:30 Loops"]

  apply_change(tab, "Ben", "Loops (35 min)", "Loops (40 min)")
  tab.click("Compare")
  expect tab.texts(css(".pair:has(.absent) .minutes")) == ["30 min", "40 min"]
  tab.press_in("Use Ben’s Loops", "enter")
  expect timetable_of(tab) == ["09:00 Listing", "09:20 Wrap-up", "09:30 Loops", "10:15 Loops"]
}

test "a name that's been changed in the file is shown as it's matched" {
  tab = open_file(saved_file.replace("ls -F", "pwd"))
  expect tab.texts(css(".take .name")) == ["ls -f"]
}
