import test_tabs { css, open_tab, wait }
import ./page_steps { open_mayas_way }

with test_tabs

test "an idea's row says who has it, when it's taught and what needs it" {
  tab = open_mayas_way(:ideas)
  expect tab.texts(css(".ideas h2")) == ["The lesson has 15 of 20 ideas and files"]
  tab.type("Search the ideas", "variables")
  wait(1s)
  expect tab.texts(css("tbody td")) == ["variables", "Loops", "Writing scripts", "11:35", ""]
}

test "what's needed and absent is marked as missing" {
  tab = open_tab("/")
  tab.click("Ideas")
  expect tab.texts(css("tr:has(.badge.danger) td")) == [
    "paths",
    "Finding your way around",
    "Navigating the file system",
    "Missing",
    "Making and moving files",
  ]
}

test "what's taught after it's needed is marked as too late" {
  tab = open_tab("/")
  tab.click("Edit the shared Welcome and setup")
  tab.type("Needs", "nano")
  tab.click("Save")
  tab.click("Ideas")

  // Rows are in order of first mention, so nano now comes before paths.
  expect tab.texts(css(".ideas .badge.danger")) == ["09:15, too late", "Missing"]
}
