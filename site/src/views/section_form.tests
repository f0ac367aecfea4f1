import test_tabs { BrowserTab, css, open_tab }
import ../rules/helpers { merge_of, section_of }
import ./page_steps { apply_as_both, open_mayas_way, open_on, pair_of }

with test_tabs

fn open_editing(label: Str) -> BrowserTab {
  tab = open_mayas_way(:compare)
  tab.click(label)
  tab
}

test "a chosen section can be renamed and shortened, and stays chosen" {
  tab = open_editing("Edit Maya’s Shell scripts")
  tab.type("Title", " Quick  scripts ")
  tab.type("Minutes", "20")
  tab.click("Save")
  expect tab.texts(css("{pair_of("Shell scripts")} .chosen h3")) == ["Quick scripts"]
  expect tab.is_visible("It ends at 14:05, with 55 min to spare.")
}

test "a need that's typed and not entered still counts, and takes away ready" {
  tab = open_editing("Edit Maya’s Loops")
  tab.type("Needs", "SSH")
  tab.click("Save")
  expect tab.texts(css(".snag p")) == ["“Loops” needs SSH, which neither version provides in time."]
  expect tab.texts(css(".verdict")) == ["Not ready yet"]
  tab.click("Edit the section")
  expect tab.value("Title") == "Loops"
}

test "a shared section changes in both versions" {
  tab = open_editing("Edit the shared Wrap-up")
  tab.type("Minutes", "5")
  tab.click("Save")
  tab.click("Versions")
  expect tab.value(each("Maya’s version", "Tomás’s version"))
    .contains("## Wrap-up (5 min, essential)")
}

test "a half-filled form is refused, and Cancel forgets it" {
  tab = open_editing("Edit Maya’s Loops")
  tab.type(each("Title", "Minutes"), "")
  tab.click("Save")
  expect tab.count(css("dialog .alert")) == 1
  tab.click("Cancel")
  tab.click("Edit Maya’s Loops")
  expect tab.value("Title") == "Loops" and tab.value("Minutes") == "30"
}

test "a form doesn't save over another tab's edit" {
  (first, second) = (open_editing("Edit Maya’s Loops"), open_tab("/"))
  second.click("Edit Maya’s Loops")
  second.type("Minutes", "40")
  second.click("Save")
  first.click("Save")
  expect first.has_text(css("dialog .alert"), "another tab")
}

test "a section that's made essential is no longer offered as a cut" {
  tab = open_editing("Edit Maya’s Treasure hunt")
  tab.click("Essential, so never suggested as a cut")
  tab.click("Save")
  tab.click("Timetable")
  expect tab.texts(css("#safe-cuts strong"))
    == ["The busiest site", "Rename 200 recordings", "Tally the whole survey"]
}

test "each field of the form goes to its own part of the section" {
  tab = open_editing("Edit Maya’s Wildcards")
  tab.type("Teaches or makes", "globs")
  tab.type("Notes", "Go slowly.")
  tab.click("An exercise")
  tab.click("Save")
  tab.click("Versions")
  expect tab.value("Maya’s version").contains(
    "## Wildcards (15 min, exercise)\n- needs: ls\n- teaches: wildcards, globs\n> Go slowly.\n"
  )
}

test "the pencil keeps a name's capitals, and two spellings of one" {
  set_time_limit(120s)
  tab = open_editing("Edit Maya’s Wildcards")
  for name in ["ls -F", "ls -f", "LS"] {
    tab.type("Teaches or makes", name)
    tab.press("tab")
  }

  tab.click("Save")
  tab.click("Versions")
  expect tab.value("Maya’s version").contains("- teaches: wildcards, ls -F, ls -f, LS\n")
}

test "Enter takes a name that's typed in full, so a need that comes too late is seen" {
  set_time_limit(300s)
  tab = open_tab("/")
  apply_as_both(
    tab,
    "## Setup (10 min)\n- teaches: tools\n## Explore (15 min, exercise)\n"
      + "## Listing (20 min)\n- teaches: ls",
  )
  tab.click("Compare")
  tab.press_in("Edit the shared Explore", "enter")
  tab.type("Needs", "ls")
  tab.press("enter")
  tab.click("Save")
  expect tab.texts(css(".snag p")) == ["“Explore” needs ls, which comes too late."]
  expect tab.texts(css(".verdict")) == ["Not ready yet"]
}

test "a suggestion is taken by a click or the arrows, and otherwise isn't" {
  set_time_limit(120s)
  (way, taken) = each(("enter", "sh"), ("click", "tally.sh"), ("arrows", "tally.sh"))
  tab = open_editing("Edit Maya’s Wildcards")
  tab.type("Needs", "sh")
  if way == "arrows" { tab.press("down") }
  if way == "click" {
    tab.click(css("[role=option]", text: "tally.sh"))
  } else {
    tab.press("enter")
  }

  tab.click("Save")
  tab.click("Versions")
  expect tab.value("Maya’s version").contains("## Wildcards (15 min)\n- needs: ls, {taken}\n")
}

// The text is nothing, part of a name, a name that's inside another, one that the section has
// already, another spelling of either, or like no name at all.
test "whatever is typed and however it's ended, the section gains just that" {
  set_time_limit(300s)
  lesson = [section_of("Setup", 10, gives: "tools, ls, cdrom"), section_of("Drill", 5, needs: "cd")]
  tab = open_on(merge_of(lesson, lesson))
  ending = each("enter", "tab", ",")
  for typed in ["", "too", "ls", "cd", "LS", "CD", "ssh"] {
    tab.click("Edit the shared Drill")
    tab.click("Needs")
    tab.type("Needs", typed)
    tab.press(ending)
    tab.press_in("Save", "enter")
    is_new = typed is not ("" | "cd")
    expect tab.texts(css(".pair:last-child .name")) == if is_new { ["cd", typed] } else { ["cd"] }
    if is_new { tab.click("Undo") }
  }
}
