import test_tabs { BrowserTab, css, open_tab }
import ./rules/helpers { merge_of, section_of }
import ./views/page_steps { apply_as_both, open_on }

with test_tabs

test "what's chosen outlasts a reload, and can be undone and redone until then" {
  tab = open_tab("/")
  expect tab.is_disabled("Undo")
  tab.click("Use Maya’s Wildcards")
  expect tab.count(css(".take.chosen")) == 5
  tab.click("Undo")
  expect tab.count(css(".take.chosen")) == 3 and tab.is_disabled("Undo")
  tab.click("Redo")
  tab.reload()
  expect tab.count(css(".take.chosen")) == 5
}

test "a choice that's made twice is one step to undo" {
  tab = open_tab("/")
  tab.double_click("Use Maya’s Wildcards")
  tab.click("Undo")
  expect tab.is_disabled("Undo")
}

test "a second tab's work shows in the first, whose Undo can't then erase it" {
  (first, second) = (open_tab("/"), open_tab("/"))
  first.click("Use Maya’s Finding your way around")
  second.click("Use Maya’s Wildcards")
  expect first.count(css(".take.chosen")) == 5 and first.is_disabled("Undo")
}

// Each of these works on a copy, which can go stale while it's open.
type Form = markdown | pencil | day

fn fill_in(tab: BrowserTab, form: Form, minutes: Int) {
  match form {
    :markdown => {
      tab.click("Versions")
      tab.type("Ada’s version", "# Shell\ninstructor: Ada\n## Loops ({minutes} min)")
    }
    :pencil => {
      tab.click("Edit Ada’s Loops")
      tab.type("Minutes", "{minutes}")
    }
    :day => {
      tab.click("Timetable")
      tab.click("Change the day")
      tab.type("Each break (min)", "{minutes}")
    }
  }
}

fn submit(tab: BrowserTab, form: Form) {
  tab.click(if form == :markdown { "Apply Ada’s changes" } else { "Save" })
}

test "a form is saved straight away, unless that would erase what's been saved since it opened" {
  set_time_limit(180s)

  // The two tabs share their unapplied text, so that can't clash with itself.
  (slow, quick) = each(
    (Form.markdown, Form.pencil),
    (Form.markdown, Form.day),
    (Form.pencil, Form.markdown),
    (Form.pencil, Form.pencil),
    (Form.pencil, Form.day),
    (Form.day, Form.markdown),
    (Form.day, Form.pencil),
    (Form.day, Form.day),
  )
  first = open_on(merge_of([section_of("Loops", 30)], [section_of("Paths", 20)]))
  second = open_tab("/")
  fill_in(first, slow, 41)
  fill_in(second, quick, 42)
  submit(second, quick)
  submit(first, slow)

  saved = first.stored(:local, "merge") else panic("nothing was saved")
  expect saved.contains(`minutes":42`)
  expect saved.contains(`minutes":41`) == ((slow == :day) != (quick == :day))
}

test "work goes on when the browser's storage is full" {
  tab = open_tab("/")
  tab.set_storage_full(true)
  tab.click("Use Maya’s Wildcards")
  tab.click("Use Maya’s Loops")
  expect tab.count(css(".take.chosen")) == 6
}

test "Undo and Redo have their usual keys" {
  tab = open_tab("/")
  tab.click("Use Maya’s Wildcards")
  tab.press("ctrl+z")
  expect tab.count(css(".take.chosen")) == 3
  tab.press("ctrl+shift+z")
  expect tab.count(css(".take.chosen")) == 5
}

test "saved work that doesn't hold together is set aside, and the page says so" {
  tab = open_tab("/")
  tab.click("Use Maya’s Wildcards")
  saved = tab.stored(:local, "merge") else panic("nothing was saved")
  tab.store(:local, "merge", saved.replace(`"order":[0,`, `"order":[0,0,`))
  tab.reload()
  expect tab.has_text(css("main > .alert"), "can’t be read") and tab.count(css(".take.chosen")) == 3
}

test "every stage fits a phone" {
  set_time_limit(120s)
  tab = open_tab("/")
  tab.resize(360, 740)
  tab.click("Use Tomás’s The busiest site for owls")
  for stage in Stage.all {
    tab.click(stage.label)
    expect not tab.overflows_horizontally(css("html"))
  }
}

test "clicking and typing at random never breaks the page" {
  set_time_limit(180s)
  tab = open_tab("/")
  tab.click(each(Stage.compare, Stage.timetable, Stage.versions).label)
  tab.run_random_steps(40)
}

test "no part of the page shows a name without the capitals that were typed" {
  set_time_limit(180s)
  (talk, drill) = ("## Talk (20 min)\n- teaches: ZSH\n", "## Drill (10 min)\n- needs: ZSH\n")

  // One lesson has an unmet need. The other has a topic cut, and runs over, so it has plans.
  lesson = each("{drill}{talk}", "## Long (340 min, essential)\n{talk}{drill}")
  tab = open_tab("/")
  apply_as_both(tab, lesson)
  for stage in Stage.all {
    tab.click(stage.label)
    expect not tab.screen().contains("zsh")
    expect tab.screen().contains("ZSH") or stage == :versions
  }

  tab.click("Compare")
  tab.press_in("Edit the shared Drill", "enter")
  tab.type("Teaches or makes", "z")
  expect tab.texts(css("[role=option]")).has("ZSH") and not tab.screen().contains("zsh")
}
