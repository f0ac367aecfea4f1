import test_tabs { css, open_tab }

with test_tabs

test "a merge that one instructor saves opens in the other's browser" {
  hers = open_tab("/")
  hers.click("Use Maya’s Loops")
  hers.click("File")
  hers.click("Save this merge to a file")

  his = open_tab("/", browser: "his laptop")
  his.add_file("ours.json", "application/json", hers.downloads()[0].body)
  his.click("File")
  his.type("Open a saved merge", "ours.json")
  expect his.texts(css(".take.chosen h3")) == hers.texts(css(".take.chosen h3"))
  expect his.count(css(".take.chosen")) == 6
}

test "a file that isn't a merge changes nothing" {
  tab = open_tab("/")
  tab.add_file("other.json", "application/json", each(`{}`, `[1]`, "").bytes)
  tab.click("File")
  tab.type("Open a saved merge", "other.json")
  expect tab.is_visible("That isn’t a saved merge. Open Markdown under Versions.")
  expect tab.is_disabled("Undo")
}

test "starting afresh asks first if there's work to lose" {
  tab = open_tab("/")
  tab.click("Use Maya’s Loops")
  tab.click("merge your own lesson")
  tab.click("Cancel")
  expect tab.count(css(".take.chosen")) == 6

  tab.click("merge your own lesson")
  tab.click("Replace")
  expect tab.value("Second instructor’s version").starts_with("# Our lesson")
}

test "starting the example again clears half-typed text from the editors" {
  tab = open_tab("/")
  tab.click("Versions")
  tab.type("Maya’s version", "# Gi")
  tab.click("File")
  tab.click("Start the example again")
  tab.click("Replace")
  tab.click("Versions")
  expect tab.value("Maya’s version").starts_with("# The Unix Shell")
}

test "starting afresh twice clears the editors that are showing" {
  tab = open_tab("/")
  tab.click("merge your own lesson")
  tab.type("First instructor’s version", "# Gi")
  tab.click("File")
  tab.click("Start with your own lesson")
  tab.click("Replace")
  expect tab.value("First instructor’s version").starts_with("# Our lesson")
}
