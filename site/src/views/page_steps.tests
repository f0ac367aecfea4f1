// Steps that the tests of several views take.
import json
import test_tabs { BrowserTab, css, open_tab }
import ../navigation { Stage }
import ../rules/helpers { example_merge, id_of }
import ../rules/merge { Merge }
import ../rules/pair { Side }

// Opens the page as it would be if this merge had been saved there.
pub fn open_on(merge: Merge) -> BrowserTab {
  tab = open_tab("/")
  tab.store(:local, "merge", json.encode(merge))
  tab.reload()
  tab
}

// Opens the example, settles it Maya's way and goes to that stage. The lesson ends at 14:15.
pub fn open_mayas_way(stage: Stage) -> BrowserTab {
  tab = open_tab("/")
  tab.click("Settle the rest Maya’s way")
  if stage != :compare { tab.click(stage.label) }
  tab
}

// The selector of the row under Compare that begins with this section of the example.
pub fn pair_of(title: Str) -> Text { "#pair-{id_of(example_merge(), title)}" }

// Applies these sections as the left version, which becomes Ada's, or the right, which is Ben's.
pub fn apply_as(tab: BrowserTab, side: Side, sections: Str) {
  name = if side == :left { "Ada" } else { "Ben" }
  tab.click("Versions")
  was = tab.texts(css(".editor h2"))[Int(side)]
  apply(tab, was, "# Shell\ninstructor: {name}\n{sections}")
}

pub fn apply_as_both(tab: BrowserTab, sections: Str) {
  for side in Side.all { apply_as(tab, side, sections) }
}

// Makes one replacement in an instructor's text, and applies it.
pub fn apply_change(tab: BrowserTab, name: Str, from: Str, to: Str) {
  tab.click("Versions")
  text = tab.value("{name}’s version")
  expect text.contains(from)
  apply(tab, name, text.replace(from, to))
}

// It uses the keyboard, since the toast of an earlier Apply may be over the button.
fn apply(tab: BrowserTab, name: Str, text: Str) {
  tab.type("{name}’s version", text)
  tab.press_in("Apply {name}’s changes", "enter")
}

// Each section of the running order, as in "09:00 Loops".
pub fn timetable_of(tab: BrowserTab) -> List<Text> {
  tab.click("Timetable")
  tab.texts(css(".slot .editable :is(.clock, strong)")).chunks(2).map(parts => parts.join(" "))
}

// Moves a section of the running order ahead of the one above it.
pub fn drag_up(tab: BrowserTab, title: Str) {
  tab.click("Timetable")
  tab.press_in("Move {title}", "space")
  tab.press("up")
  tab.press("space")
}
