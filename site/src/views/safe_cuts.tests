import test_tabs { BrowserTab, css, open_tab }

with test_tabs

// This lesson has 300 minutes of sections, two breaks and lunch, and so ends at 15:15.
fn open_long_lesson() -> BrowserTab {
  tab = open_tab("/")
  tab.click("Use Tomás’s The busiest site for owls")
  tab.click("Settle the rest Maya’s way")
  tab.click("See the safe cuts")
  tab
}

test "only sections that nothing depends on are offered, each with the end that it gives" {
  tab = open_long_lesson()
  expect tab.is_focused(css("#safe-cuts"))
  expect tab.texts(css("#safe-cuts strong")) == [
    "Treasure hunt",
    "The busiest site for owls",
    "Rename 200 recordings",
    "Tally the whole survey",
  ]
  expect tab.texts(css("#safe-cuts small")) == [
    "15 min from 09:35, to end at 15:00",
    "20 min from 12:45, to end at 14:55",
    "20 min from 13:35, to end at 14:55",
    "25 min from 14:40, to end at 14:50",
  ]
}

test "cutting to fit makes the cut that it names, and the lesson is then ready" {
  tab = open_long_lesson()
  expect tab.is_visible("Without “Treasure hunt” at 09:35, the lesson ends at 15:00.")
  tab.click("Cut to fit the day")
  expect not tab.texts(css(".slot strong")).has("Treasure hunt")
  expect tab.is_visible("It ends at 15:00, with nothing to spare.")
  expect tab.count(css(".late")) == 0 and tab.count(css(".fit")) == 0
  expect tab.texts(css(".verdict")) == ["Ready to teach"]
}

test "taking every cut that's offered never strands anything, down to the essentials" {
  tab = open_long_lesson()
  while tab.count(css("#safe-cuts li")) > 0 {
    tab.click(css("#safe-cuts li:first-child button"))
    expect tab.is_visible("Nothing is used before it’s taught")
  }

  expect tab.texts(css(".slot strong")) == ["Welcome and setup", "Wrap-up"]
}

test "a double click cuts one section" {
  tab = open_long_lesson()
  tab.click("Cut to fit the day")
  tab.double_click("Cut The busiest site for owls")
  expect tab.count(css(".slot")) == 12
}

test "it says so when the safe cuts aren't enough" {
  tab = open_long_lesson()
  tab.click("Change the day")
  tab.type("Ends by", "13:00")
  tab.click("Save")
  expect tab.has_text(css(".fit"), "aren’t enough") and tab.count(css(".fit button")) == 0
}

test "cutting to fit makes every cut that it names" {
  tab = open_long_lesson()
  tab.click("Change the day")
  tab.type("Ends by", "14:40")
  tab.click("Save")
  expect tab.is_visible(
    "Without “Treasure hunt” at 09:35 and “Rename 200 recordings” at 13:35, the lesson ends at 14:40."
  )
  tab.click("Cut to fit the day")
  expect tab.is_visible("It ends at 14:40, with nothing to spare.")
  expect tab.texts(css(".verdict")) == ["Ready to teach"]
}
