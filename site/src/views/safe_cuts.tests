import test_tabs { BrowserTab, css, open_tab }

with test_tabs

// This lesson has 300 minutes of sections, two breaks and lunch, and so ends at 15:15.
fn open_long_lesson() -> BrowserTab {
  tab = open_tab("/")
  tab.click("Use Tomás’s The busiest site for owls")
  tab.click("Settle the rest Maya’s way")
  tab.click("See the safe cuts")
  tab
}

test "only sections that nothing depends on are offered, each with the end that it gives" {
  tab = open_long_lesson()
  expect tab.is_focused(css("#safe-cuts"))
  expect tab.texts(css("#safe-cuts strong")) == [
    "Treasure hunt",
    "The busiest site for owls",
    "Rename 200 recordings",
    "Tally the whole survey",
  ]
  expect tab.texts(css("#safe-cuts small")) == [
    "15 min from 09:35, to end at 15:00",
    "20 min from 12:45, to end at 14:55",
    "20 min from 13:35, to end at 14:55",
    "25 min from 14:40, to end at 14:50",
  ]
}

test "taking every cut that's offered never strands anything, down to the essentials" {
  tab = open_long_lesson()
  while tab.count(css("#safe-cuts li")) > 0 {
    tab.click(css("#safe-cuts li:first-child button"))
    expect tab.is_visible("Nothing is used before it’s taught")
  }

  expect tab.texts(css(".slot strong")) == ["Welcome and setup", "Wrap-up"]
}

test "a double click cuts one section" {
  tab = open_long_lesson()
  tab.click("Cut to fit: Keep the topics")
  tab.double_click("Cut The busiest site for owls")
  expect tab.count(css(".slot")) == 12
}
