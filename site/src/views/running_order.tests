import test_tabs { css, open_tab }
import ./page_steps { apply_change, drag_up, open_mayas_way, timetable_of }

with test_tabs

test "every section and break is listed with its time, and they add up" {
  tab = open_tab("/")
  tab.click("Settle the rest Tomás’s way")
  tab.click("Timetable")
  tab.click("Follow Tomás’s order")
  expect tab.texts(css(".slot .clock")).join(" ")
    == "09:00 09:15 09:35 10:00 10:15 10:30 11:05 11:25 11:50 12:35 13:00 13:25 13:45 14:00 14:25"
  expect tab.texts(css(".slot .minutes")).join(" ").replace(" min", "")
    == "15 20 25 15 15 35 20 25 45 25 25 20 15 25 10"
  expect tab.texts(css(".slot .pause .what")) == ["Break", "Lunch", "Break"]
  expect tab.texts(css(".totals > *"))
    == ["260 min of sections + 75 min of breaks = 335 min", "5 h 35 min, 09:00 to 14:35"]
}

test "the short list beside the comparison follows each choice" {
  tab = open_tab("/")
  tab.resize(1400, 900)
  expect tab.texts(css(".so-far .unmet")) == ["Making and moving files"]
  tab.click("Use Tomás’s Navigating the file system")
  expect tab.texts(css(".so-far .line > *")).join(", ")
    == "09:00, Welcome and setup, 15 min, 09:15, Navigating the file system, 20 min, "
      + "09:35, Making and moving files, 25 min, 10:00, Wrap-up, 10 min"
}

test "moving a section ahead of what it needs takes away ready, until the order is fixed" {
  tab = open_mayas_way(:compare)
  drag_up(tab, "Treasure hunt")
  expect tab.texts(css(".slot strong"))[1] == "Treasure hunt"
  expect tab.texts(css(".slot .unmet")) == ["Needs paths and cd, which nothing before it provides."]
  expect tab.texts(css(".verdict")) == ["Not ready yet"]

  tab.click(css(".snag:first-of-type button"))
  expect tab.texts(css(".slot strong"))[2] == "Treasure hunt"
  expect tab.texts(css(".verdict")) == ["Ready to teach"]
}

test "a move that's called off changes nothing" {
  tab = open_tab("/")
  tab.click("Timetable")
  tab.press_in("Move Wrap-up", "space")
  tab.press("up")
  tab.press("escape")
  expect tab.texts(css(".slot strong")).last() == "Wrap-up" and tab.is_disabled("Undo")
}

test "an empty lesson says so, and isn't ready" {
  tab = open_tab("/")
  for title in ["Welcome and setup", "Making and moving files", "Wrap-up"] {
    tab.click("Leave out {title}")
  }

  tab.click("Timetable")
  expect tab.is_visible("The lesson is empty") and tab.count(css(".slot")) == 0
}

test "each row says whose it is, and either instructor's order can be followed" {
  tab = open_tab("/")
  tab.click("Use Tomás’s Building pipelines")
  tab.click("Use Maya’s Wildcards")
  tab.click("Timetable")
  tab.click("Follow Tomás’s order")
  expect tab.texts(css(".slot small"))
    == ["Both", "Tomás", "Tomás", "Tomás", "Both", "Maya", "Both"]
  tab.click("Follow Maya’s order")
  expect tab.texts(css(".slot small"))
    == ["Both", "Tomás", "Tomás", "Both", "Maya", "Tomás", "Both"]
}

test "the short list marks the sections that run past the end of the day" {
  tab = open_tab("/")
  tab.resize(1400, 900)
  tab.click("Use Tomás’s The busiest site for owls")
  tab.click("Settle the rest Maya’s way")
  expect tab.texts(css(".so-far .late .what")) == ["Tally the whole survey", "Wrap-up"]
}

test "each handle is level with its row's first line, under a break or above a long note too" {
  set_time_limit(120s)
  tab = open_tab("/")
  tab.resize(each(1400, 360), 900)
  tab.click("Settle the rest Maya’s way")
  tab.click("Leave out Making and moving files")
  tab.click("Timetable")
  expect tab.count(css(".slot .pause")) == 3 and tab.count(css(".slot .unmet")) == 2

  handles = tab.bounding_boxes(css(".running-order > li > button"))
  clocks = tab.bounding_boxes(css(".editable .clock"))
  expect handles.size == 11
  for at, handle in handles {
    expect (handle.y + handle.height / 2.0 - clocks[at].y - clocks[at].height / 2.0).abs() <= 2.0
  }
}

test "a Wrap-up that differs is last once it's settled the right-hand way" {
  set_time_limit(300s)
  tab = open_tab("/")
  apply_change(tab, "Tomás", "Wrap-up (10 min", "Wrap-up (15 min")
  tab.click("Compare")
  tab.click("Settle the rest Tomás’s way")
  expect timetable_of(tab).last() == "14:25 Wrap-up"
  expect tab.texts(css(".verdict")) == ["Ready to teach"]
}

test "Wrap-up is last when it's put back, and stays last through a later choice" {
  set_time_limit(120s)
  tab = open_tab("/")
  tab.click("Settle the rest Tomás’s way")
  tab.click("Leave out Wrap-up")
  tab.click("Use the shared Wrap-up")
  expect timetable_of(tab).last() == "14:25 Wrap-up"

  tab.click("Compare")
  tab.click("Use Maya’s Tally the whole survey")
  rows = timetable_of(tab)
  expect rows.any(row => row.ends_with("Tally the whole survey"))
  expect rows[rows.size - 1].ends_with("Wrap-up")
}

test "a Wrap-up that was dragged is last again once an instructor's order is followed" {
  set_time_limit(120s)
  tab = open_mayas_way(:compare)
  drag_up(tab, "Wrap-up")
  tab.click("Compare")
  tab.click("Use Tomás’s Finding files")
  expect timetable_of(tab)[11..] == ["14:00 Wrap-up", "14:25 Tally the whole survey"]

  tab.click("Follow Maya’s order")
  expect timetable_of(tab)[11..] == ["14:15 Tally the whole survey", "14:40 Wrap-up"]
}
