import test_tabs { BrowserTab, css, open_tab }
import ./page_steps { apply_as_both }

with test_tabs

// This lesson has 300 minutes of sections, two breaks and lunch, and so ends at 15:15.
fn open_long_lesson() -> BrowserTab {
  tab = open_tab("/")
  tab.click("Use Tomás’s The busiest site for owls")
  tab.click("Settle the rest Maya’s way")
  tab.click("See the safe cuts")
  tab
}

test "only sections that nothing depends on are offered, each with the end that it gives" {
  tab = open_long_lesson()
  expect tab.is_focused(css("#safe-cuts"))
  expect tab.texts(css("#safe-cuts strong")) == [
    "Treasure hunt",
    "The busiest site for owls",
    "Rename 200 recordings",
    "Tally the whole survey",
  ]
  expect tab.texts(css("#safe-cuts small")) == [
    "15 min from 09:35, to end at 15:00",
    "20 min from 12:45, to end at 14:55",
    "20 min from 13:35, to end at 14:55",
    "25 min from 14:40, to end at 14:50",
  ]
}

test "taking every cut that's offered never strands anything, down to the essentials" {
  tab = open_long_lesson()
  while tab.count(css("#safe-cuts li")) > 0 {
    tab.click(css("#safe-cuts li:first-child button"))
    expect tab.is_visible("Nothing is used before it’s taught")
  }

  expect tab.texts(css(".slot strong")) == ["Welcome and setup", "Wrap-up"]
}

test "a double click cuts one section" {
  tab = open_long_lesson()
  tab.click("Cut to fit: Keep the topics")
  tab.double_click("Cut The busiest site for owls")
  expect tab.count(css(".slot")) == 12
}

test "a cut that would end the lesson later says so, and the others don't" {
  set_time_limit(300s)
  var sections = ""
  for at, minutes in [25, 5, 35, 40, 40, 30, 15, 5] {
    sections.add("## Part{at} ({minutes} min)\n")
  }

  tab = open_tab("/")
  apply_as_both(tab, sections)
  tab.click("Timetable")
  tab.press_in("Change the day", "enter")
  tab.type("Ends by", "13:15")
  tab.click("Save")
  expect tab.texts(css(".verdict")) == ["Ready to teach"]
  expect tab.texts(css("#safe-cuts small")) == [
    "25 min from 09:00, to end at 12:50",
    "5 min from 09:25, to end at 13:25, which is 10 min later, as the breaks move",
    "35 min from 09:30, to end at 11:55",
    "40 min from 10:20, to end at 11:50",
    "40 min from 11:00, to end at 11:50",
    "30 min from 12:25, to end at 13:00",
    "15 min from 12:55, to end at 13:00",
    "5 min from 13:10, to end at 13:10",
  ]
}
