// Steps that the tests of several views take.
import test_tabs { BrowserTab, css }

// Makes one replacement in an instructor's text, and applies it.
pub fn apply_change(tab: BrowserTab, name: Str, from: Str, to: Str) {
  tab.click("Versions")
  text = tab.value("{name}’s version")
  expect text.contains(from)
  tab.type("{name}’s version", text.replace(from, to))
  tab.click("Apply {name}’s changes")
}

// Each section of the running order, as in "09:00 Loops".
pub fn timetable_of(tab: BrowserTab) -> List<Text> {
  tab.click("Timetable")
  tab.texts(css(".slot .editable :is(.clock, strong)")).chunks(2).map(parts => parts.join(" "))
}
