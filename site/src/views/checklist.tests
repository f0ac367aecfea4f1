import test_tabs { css, open_tab }

with test_tabs

test "the lesson is ready once it's settled, and not while a need is unmet" {
  tab = open_tab("/")
  expect tab.texts(css(".check strong"))
    == ["13 differences to settle", "1 need isn’t met", "It fits the day"]
  expect tab.texts(css(".verdict")) == ["Not ready yet"]

  tab.click("Settle the rest Maya’s way")
  expect tab.texts(css(".verdict")) == ["Ready to teach"]

  // That is 255 minutes of teaching, one break of 15 and lunch of 45.
  expect tab.is_visible("It ends at 14:15, with 45 min to spare.")

  tab.click("Leave out Wildcards")
  expect tab.texts(css(".verdict")) == ["Not ready yet"]
  expect tab.texts(css(".snag p")) == [
    "“Pipes and filters” needs wildcards, which was left out.",
    "“Loops” needs wildcards, which was left out.",
  ]
}

test "a gap's remedy closes it" {
  tab = open_tab("/")
  tab.click("Add “Finding your way around”")
  expect tab.texts(css(".check strong"))
    == ["12 differences to settle", "Nothing is used before it’s taught", "It fits the day"]
}

test "a lesson that runs over isn't ready" {
  tab = open_tab("/")
  tab.click("Settle the rest Maya’s way")
  tab.click("Use Tomás’s Searching with grep")
  tab.click("Use Tomás’s Finding files")
  expect tab.is_visible("It runs 15 min over")
  expect tab.is_visible("It ends at 15:15, and the day ends at 15:00.")
  expect tab.texts(css(".verdict")) == ["Not ready yet"]
}

test "the next difference is the first that's open" {
  tab = open_tab("/")
  tab.click("Use Maya’s Finding your way around")
  tab.click("Go to the next one")
  expect tab.is_focused(css("#pair-2"))
}
