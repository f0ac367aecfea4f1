import test_tabs { BrowserTab, css, open_tab }
import ../rules/helpers { merge_of, section_of }
import ../rules/pair { Side }
import ./page_steps { apply_as, open_on, pair_of }

with test_tabs

test "each lane shows its length, and the merged one follows the choices" {
  tab = open_tab("/")
  expect tab.texts(css(".labels small")) == ["5 h 15 min", "50 min", "5 h 35 min"]
  expect tab.texts(css(".hour")) == ["09:00", "10:00", "11:00", "12:00", "13:00", "14:00", "15:00"]
  expect (tab.count(css(".thread")), tab.count(css(".ribbon"))) == (5, 6)

  expect tab.texts(css(".merged .stranded")) == ["Making and moving files"]
  tab.click("Use Tomás’s Navigating the file system")
  expect tab.count(css(".stranded")) == 0
  expect tab.texts(css(".labels small"))[1] == "1 h 10 min"
  expect (tab.count(css(".thread")), tab.count(css(".ribbon"))) == (4, 7)
  expect tab.attribute(css(".tile.passed-over"), "aria-label") == "Finding your way around, 25 min"
}

test "a ribbon runs from a section's time in its version to its time in the lesson" {
  tab = open_tab("/")
  tab.click("Use Tomás’s Searching with grep")
  tab.click("Use Maya’s Treasure hunt")
  tab.hover("Use Tomás’s Searching with grep")

  // It takes minutes 35 to 60 of Tomás's day, and comes after the 15 of the hunt in the lesson.
  expect tab.attribute(css(".ribbon.pointed"), "d")
    == "M35 194 C35 170 50 170 50 146 H75 C75 170 60 170 60 194 Z"
}

test "a thread joins the middles of a pair's two tiles" {
  tab = open_tab("/")
  tab.hover("Loops, 30 min")

  // Maya's loops take minutes 155 to 185, and Tomás's take 240 to 265.
  expect tab.attribute(css(".thread.pointed"), "d") == "M170 46 C170 120 252.5 120 252.5 194"
}

test "tiles are drawn to scale, and overtime begins where the day ends" {
  tab = open_tab("/")
  expect tab.count(css(".overtime")) == 0
  tab.click("Settle the rest Maya’s way")
  tab.click("Use Tomás’s Searching with grep")
  tab.click("Use Tomás’s Finding files")

  // The picture now covers 375 minutes, of which the day is 360 and the welcome is 15.
  expect (tab.attribute(css(".overtime"), "style") else "").contains("left: 96%")
  expect (tab.attribute(css(".merged .tile:first-child"), "style") else "").contains("width: 4%")

  // Tomás's first break is at minute 75.
  expect (tab.attribute(css(".right .pause:first-of-type"), "style") else "").contains("left: 20%")

  // Lunch is his second pause, and takes 45 minutes.
  expect (tab.attribute(css(".right .pause:nth-of-type(2)"), "style") else "").contains(
    "width: 12%"
  )
}

test "pointing at a section lights up what would come along" {
  tab = open_tab("/")
  tab.hover("Use Maya’s Loops")
  expect tab.texts(css(".take.called-for h3")) == ["Finding your way around", "Wildcards"]
  expect tab.count(css(".left .tile.called-for")) == 2
  tab.click("Use Maya’s Loops")
  expect tab.count(css(".called-for")) == 0
}

test "a tile leads to its pair" {
  tab = open_tab("/")
  tab.click("Writing scripts, 25 min")
  expect tab.is_focused(css(pair_of("Shell scripts")))
}

fn check_hour_labels(tab: BrowserTab) {
  frame = tab.bounding_box(css(".loom"))
  labels = tab.bounding_boxes(css(".hour"))
  expect labels.size >= 3
  for at, label in labels {
    expect label.x > frame.x and label.x + label.width < frame.x + frame.width
    expect label.y > frame.y and label.y + label.height <= tab.bounding_box(css(".cloth")).y
    if at > 0 {
      expect labels[at - 1].x + labels[at - 1].width + 2.0 <= label.x
    }
  }
}

test "on a phone, the hours past midnight are whole and clear of each other" {
  set_time_limit(300s)
  tab = open_tab("/")
  tab.resize(390, 800)
  apply_as(tab, Side.left, "## Part (90 min)\n".repeat(12))
  expect tab.texts(css(".hour")).any(label => label.ends_with("+1d"))
  check_hour_labels(tab)
}

// Up to a day, each of these has as many labels as there can be, and one at the very end.
test "the hours are whole and clear of each other, however long the lesson or wide the screen" {
  set_time_limit(180s)
  hours = each(8, 16, 24, 12 * 24)
  var merge = merge_of(List.filled(hours / 8, section_of("Part", 480)), [section_of("Hello", 5)])
  merge.day.lunch = none
  merge.day.longest_stretch = 1440
  tab = open_on(merge)
  for width in [280, 320, 360, 390, 600, 704, 1280] {
    tab.resize(width, 800)
    check_hour_labels(tab)
  }
}
