import test_tabs { css, open_tab }

with test_tabs

test "what's chosen outlasts a reload, and can be undone and redone until then" {
  tab = open_tab("/")
  expect tab.is_disabled("Undo")
  tab.click("Use Maya’s Wildcards")
  expect tab.count(css(".take.chosen")) == 5
  tab.click("Undo")
  expect tab.count(css(".take.chosen")) == 3 and tab.is_disabled("Undo")
  tab.click("Redo")
  tab.reload()
  expect tab.count(css(".take.chosen")) == 5
}

test "a choice that's made twice is one step to undo" {
  tab = open_tab("/")
  tab.double_click("Use Maya’s Wildcards")
  tab.click("Undo")
  expect tab.is_disabled("Undo")
}

test "a second tab's work shows in the first, whose Undo can't then erase it" {
  (first, second) = (open_tab("/"), open_tab("/"))
  first.click("Use Maya’s Finding your way around")
  second.click("Use Maya’s Wildcards")
  expect first.count(css(".take.chosen")) == 5 and first.is_disabled("Undo")
}

test "work goes on when the browser's storage is full" {
  tab = open_tab("/")
  tab.set_storage_full(true)
  tab.click("Use Maya’s Wildcards")
  tab.click("Use Maya’s Loops")
  expect tab.count(css(".take.chosen")) == 6
}

test "Undo and Redo have their usual keys" {
  tab = open_tab("/")
  tab.click("Use Maya’s Wildcards")
  tab.press("ctrl+z")
  expect tab.count(css(".take.chosen")) == 3
  tab.press("ctrl+shift+z")
  expect tab.count(css(".take.chosen")) == 5
}

test "saved work that doesn't hold together is set aside, and the page says so" {
  tab = open_tab("/")
  tab.click("Use Maya’s Wildcards")
  saved = tab.stored(:local, "merge") else panic("nothing was saved")
  tab.store(:local, "merge", saved.replace(`"order":[0,`, `"order":[0,0,`))
  tab.reload()
  expect tab.has_text(css("main > .alert"), "can’t be read") and tab.count(css(".take.chosen")) == 3
}

test "every stage fits a phone" {
  set_time_limit(120s)
  tab = open_tab("/")
  tab.resize(360, 740)
  tab.click("Use Tomás’s The busiest site for owls")
  for stage in Stage.all {
    tab.click(stage.label)
    expect not tab.overflows_horizontally(css("html"))
  }
}

test "clicking and typing at random never breaks the page" {
  set_time_limit(180s)
  tab = open_tab("/")
  tab.click(each(Stage.compare, Stage.timetable, Stage.versions).label)
  tab.run_random_steps(40)
}
