import test_tabs { BrowserTab, css, open_tab }
import ../rules/helpers { merge_of, section_of }
import ./saved_tab { open_on }

with test_tabs

// This lesson ends at 14:15.
fn open_mayas_way() -> BrowserTab {
  tab = open_tab("/")
  tab.click("Settle the rest Maya’s way")
  tab.click("Timetable")
  tab
}

// All that the cards say, line by line.
fn lines_of(tab: BrowserTab, cards: Str) -> List<Text> {
  tab.texts(css("{cards} h3, {cards} p, {cards} li"))
}

test "the topic cuts are listed in order, each with its sections, minutes, losses and end" {
  tab = open_mayas_way()
  expect lines_of(tab, "#topic-cuts header") == [
    "Finding your way around",
    "10 sections, 230 min, to end at 09:25",
    "Making and moving files",
    "4 sections, 100 min, to end at 11:50",
    "Wildcards",
    "7 sections, 165 min, to end at 10:30",
    "Pipes and filters",
    "4 sections, 100 min, to end at 11:50",
    "Loops",
    "4 sections, 105 min, to end at 11:45",
    "Shell scripts",
    "2 sections, 55 min, to end at 13:20",
  ]
  expect lines_of(tab, "#topic-cuts .offer:nth-child(5)")[2..] == [
    "Loses loops, variables and scripts.",
    "11:35 Loops",
    "12:50 Rename 200 recordings",
    "13:10 Shell scripts",
    "13:40 Tally the whole survey",
  ]
}

test "one press makes a topic cut, and one Undo takes it all back" {
  tab = open_mayas_way()
  before = tab.texts(css(".slot strong"))
  tab.click("Cut the topic Loops at 11:35")
  expect tab.texts(css(".slot strong")) == before[..7] + ["Wrap-up"]
  expect tab.texts(css(".verdict")) == ["Ready to teach"]
  expect tab.has_text(css(".totals"), "09:00 to 11:45")

  tab.click("Undo")
  expect tab.texts(css(".slot strong")) == before
  expect tab.has_text(css(".totals"), "09:00 to 14:15")
}

test "the page opens with an unmet need, so it says to mend that before cutting a topic" {
  tab = open_tab("/")
  tab.click("Timetable")
  expect tab.has_text(css("#topic-cuts"), "Mend the unmet needs first.")
  tab.click(css(".snag button"))
  expect tab.texts(css("#topic-cuts h3")) == ["Finding your way around"]
}

test "long lists are folded, can be opened in full, and fit a phone" {
  set_time_limit(120s)
  chain = List.filled_by(16, at => {
    section_of("Step {at}", 10, gives: "i{at}", needs: if at < 2 { "" } else { "i{at - 1}" })
  })

  tab = open_on(merge_of(chain, chain))
  tab.resize(360, 740)
  tab.click("Timetable")
  first = ".offer:first-child"
  expect tab.count(css(".offer")) == 6 and tab.count(css("{first} li")) == 5
  expect tab.has_text(css("{first} .losses"), "i11, i12 and 3 more.")

  tab.click("Show all 15 sections")
  tab.click("Show all 14 topic cuts")
  expect tab.count(css(".offer")) == 14 and tab.count(css("{first} li")) == 15
  expect tab.has_text(css("{first} .losses"), "i13, i14 and i15.")
  expect not tab.overflows_horizontally(css("html"))
}

// The running order and the picture always have to agree.
fn marked(tab: BrowserTab) -> List<Text> {
  titles = tab.texts(css(".slot .marked strong"))
  expect tab.texts(css(".merged .marked")) == titles
  titles
}

test "the pointer or the keyboard marks a topic cut's sections, whichever got there last" {
  set_time_limit(120s)
  tab = open_mayas_way()
  tab.resize(1400, 2400)
  scripts: List<Text> = ["Shell scripts", "Tally the whole survey"]
  tab.focus("Cut the topic Loops at 11:35")
  tab.press("tab")
  expect marked(tab) == scripts
  tab.hover(css(".offer h3", text: "Loops"))
  expect marked(tab) == ["Loops", "Rename 200 recordings"] + scripts
  tab.hover(css("h1"))
  expect marked(tab) == scripts
  tab.focus("Undo")
  expect marked(tab).is_empty()
}

test "the marks follow a cut that changes, and don't outlast one that's made" {
  set_time_limit(120s)
  tab = open_mayas_way()
  tab.resize(1400, 2400)
  tab.click("Cut Tally the whole survey")
  tab.hover(css("h1"))
  tab.focus("Cut the topic Loops at 11:35")
  expect marked(tab).size == 3
  tab.press("ctrl+z")
  expect marked(tab).size == 4
  tab.press("enter")
  tab.press("ctrl+z")
  expect tab.count(css(".slot")) == 12 and marked(tab).is_empty()
}
