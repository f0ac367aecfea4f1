import test_tabs { BrowserTab, css, open_tab }
import ../rules/helpers { merge_of, section_of }
import ./page_steps { apply_as_both, apply_change, open_on, timetable_of }

with test_tabs

const ada = "# Git\ninstructor: Ada\n## Commits (20 min)\nteaches: commits\n## Branches (30 min)\nneeds: commits"
const ben = "# Git\ninstructor: Ben\n## Your first commit (25 min)\nteaches: Commits"

fn open_versions() -> BrowserTab {
  tab = open_tab("/")
  tab.click("Versions")
  tab
}

test "two new versions, one typed and one opened, are paired with each other" {
  tab = open_versions()
  tab.type("Maya’s version", ada)
  tab.click("Apply Maya’s changes")
  tab.add_file("ben.md", "text/markdown", ben.bytes)
  tab.drop_files(css(".editor.side-right"), ["ben.md"])
  tab.click("Compare")
  expect tab.texts(css("h1")) == ["Git"]
  expect tab.texts(css(".pair:first-child h3")) == ["Commits", "Your first commit"]
  expect tab.count(css(".pair")) == 2
}

test "text with a mistake can't be applied, and the line is named" {
  tab = open_versions()
  tab.type("Maya’s version", ada.replace("needs", "neds"))
  expect tab.texts(css(".findings li"))
    == ["Line 6: Begin with “teaches:”, “makes:” or “needs:”, or “>” for a note."]
  expect tab.is_disabled("Apply Maya’s changes")
}

test "the first five bad lines are named, and the text can still be downloaded as it was typed" {
  typed = "# Shell\ninstructor: Maya\n## Loops (30 min)\n" + "oops\n".repeat(7)
  tab = open_versions()
  tab.type("Maya’s version", typed)
  expect tab.texts(css(".findings li")).map(finding => Text(finding.cut(':').0))
    == ["Line 4", "Line 5", "Line 6", "Line 7", "Line 8", "And 2 more."]
  expect tab.is_disabled("Apply Maya’s changes")

  tab.click("Download Maya’s version")
  [saved] = tab.downloads() else panic("expected one download")
  expect saved.name == "maya.md" and saved.text() == typed
}

test "a version that uses something too early gets a warning" {
  tab = open_versions()
  tab.type("Maya’s version", ada.replace("needs: commits", "needs: remotes"))
  expect tab.texts(css(".findings li"))
    == ["“Branches” needs remotes, which nothing before it here provides."]
}

test "half-typed text outlasts a reload, until it's discarded" {
  tab = open_versions()
  tab.type("Maya’s version", "# Gi")
  tab.reload()
  tab.click(css("[role=tab]:has(.badge)"))
  expect tab.value("Maya’s version") == "# Gi"
  tab.click("Discard Maya’s changes")
  expect tab.value("Maya’s version").starts_with("# The Unix Shell")
  expect tab.count(css("[role=tab] .badge")) == 0
}

test "Undo takes the text back with the version" {
  tab = open_versions()
  tab.type("Maya’s version", ada)
  tab.click("Apply Maya’s changes")
  tab.click("Undo")
  expect tab.value("Maya’s version").starts_with("# The Unix Shell")
}

test "a file doesn't replace typing without asking, and a bad one is only shown" {
  tab = open_versions()
  tab.type("Maya’s version", "# Gi")
  tab.add_file("notes.md", "text/markdown", "Buy milk".bytes)
  tab.drop_files(css(".editor.side-left"), ["notes.md"])
  expect tab.value("Maya’s version") == "# Gi"
  tab.click("Replace")
  expect tab.value("Maya’s version") == "Buy milk" and tab.is_disabled("Undo")
}

test "text that was begun before a pencil edit doesn't erase it unasked" {
  tab = open_versions()
  tab.type("Maya’s version", ada)
  tab.click("Apply Maya’s changes")
  tab.type("Ada’s version", ada.replace("20 min", "25 min"))
  tab.click("Compare")
  tab.click("Edit Ada’s Branches")
  tab.type("Notes", "Draw it.")
  tab.click("Save")

  tab.click(css("[role=tab]:has(.badge)"))
  tab.click("Apply Ada’s changes")
  expect tab.is_visible("Apply over newer changes?")
  tab.click("Cancel")
  expect tab.value("Ada’s version").contains("25 min")

  tab.click("Apply Ada’s changes")
  tab.click("Apply anyway")
  expect tab.count(css("[role=tab] .badge")) == 0 and tab.value("Ada’s version").contains("25 min")
}

fn loops_for(minutes: Int) -> Text { "# Shell\ninstructor: Ada\n\n## Loops ({minutes} min)\n" }

// Ada's section had 30 minutes, and she has applied 40.
fn open_revised() -> BrowserTab {
  tab = open_on(merge_of([section_of("Loops", 30)], [section_of("Paths", 20)]))
  tab.click("Versions")
  tab.type("Ada’s version", loops_for(40))
  tab.click("Apply Ada’s changes")
  tab
}

test "text isn't marked as unapplied once Undo has made the version match it" {
  tab = open_revised()
  tab.type("Ada’s version", loops_for(30))
  expect tab.count(css("[role=tab] .badge")) == 1
  tab.click("Undo")
  expect tab.count(css("[role=tab] .badge")) == 0
}

test "the tab says “not applied” just when there's something to apply or discard" {
  set_time_limit(120s)
  tab = open_revised()
  typed = each(30, 40, 50)
  tab.type("Ada’s version", loops_for(typed))
  for button in ["Undo", "Redo"] {
    tab.click(button)
    is_marked = tab.count(css("[role=tab] .badge")) == 1
    expect tab.is_disabled("Apply Ada’s changes") != is_marked
    expect tab.is_disabled("Discard Ada’s changes") != is_marked
  }
}

test "the copy of a section that's deleted is the one that goes, and it can be added back" {
  set_time_limit(300s)
  (loops, pipes, questions) =
    ("## Loops (30 min)\n", "## Pipes (30 min)\n", "## Questions (5 min)\n")
  tab = open_tab("/")
  apply_as_both(tab, "{loops}{questions}{pipes}{questions}")
  is_left_out_first = each(false, true)
  if is_left_out_first {
    tab.click("Compare")
    tab.click(css(".pair:nth-child(2) [aria-label='Leave out Questions']"))
  }

  apply_as_both(tab, "{loops}{pipes}{questions}")
  expect timetable_of(tab) == ["09:00 Loops", "09:30 Pipes", "10:00 Questions"]
  expect tab.texts(css(".verdict")) == ["Ready to teach"]

  apply_as_both(tab, "{loops}{questions}{pipes}{questions}")
  expect timetable_of(tab) == ["09:00 Loops", "09:30 Questions", "09:35 Pipes", "10:05 Questions"]
}

test "names keep their capitals everywhere, match without them, and can differ by them" {
  set_time_limit(180s)
  taught: List<Text> = ["ls -F", "ls -f", "For Loops", "Makefile"]
  tab = open_tab("/")
  apply_as_both(
    tab,
    "## Listing (20 min)\n- teaches: ls -F, ls -f, For Loops\n- makes: Makefile\n"
      + "## Try it (10 min, exercise)\n- needs: for loops, makefile",
  )
  is_reloaded = each(false, true)
  if is_reloaded { tab.reload() }

  expect tab.texts(css(".verdict")) == ["Ready to teach"]
  tab.click("Compare")
  expect tab.texts(css(".take .name")) == taught + ["for loops", "makefile"]
  tab.click("Handout")
  expect tab.texts(css(".handout .name")) == taught + ["for loops", "makefile"]
  tab.press_in("Download Markdown", "enter")
  tab.click("Versions")
  for text in [tab.value("Ada’s version"), tab.value("Ben’s version"), tab.downloads()[0].text()] {
    expect text.contains("- teaches: {taught.join(", ")}\n")
  }

  tab.click("Ideas")
  expect tab.texts(css("tbody strong")) == ["ls -F", "For Loops", "Makefile"]

  apply_change(tab, "Ben", "For Loops", "for loops")
  tab.click("Compare")
  expect tab.is_visible("1 difference to settle")
  expect tab.texts(css(".differs")) == ["For Loops", "for loops"]
}
