import test_tabs { BrowserTab, css, open_tab }
import ../rules/helpers { example_merge, id_of }
import ./page_steps { open_mayas_way, open_on, pair_of }

with test_tabs

test "the lesson is ready once it's settled, and not while a need is unmet" {
  tab = open_tab("/")
  expect tab.texts(css(".check strong"))
    == ["13 differences to settle", "1 need isn’t met", "It fits the day"]
  expect tab.texts(css(".verdict")) == ["Not ready yet"]

  tab.click("Settle the rest Maya’s way")
  expect tab.texts(css(".verdict")) == ["Ready to teach"]

  // That is 255 minutes of teaching, one break of 15 and lunch of 45.
  expect tab.is_visible("It ends at 14:15, with 45 min to spare.")

  tab.click("Leave out Wildcards")
  expect tab.texts(css(".verdict")) == ["Not ready yet"]
  expect tab.texts(css(".snag p")) == [
    "“Pipes and filters” needs wildcards, which was left out.",
    "“Loops” needs wildcards, which was left out.",
  ]
}

test "a gap's remedy closes it" {
  tab = open_tab("/")
  tab.click("Add “Finding your way around”")
  expect tab.texts(css(".check strong"))
    == ["12 differences to settle", "Nothing is used before it’s taught", "It fits the day"]
}

test "each of a section's unmet needs is given its own reason" {
  var merge = example_merge()
  merge.settle_rest(:left)
  merge.leave_out([id_of(merge, "Making and moving files")])
  merge.move(id_of(merge, "Rename 200 recordings"), id_of(merge, "Loops"))
  expect open_on(merge).texts(css(".snag p"))[..2] == [
    "“Rename 200 recordings” needs loops, which comes too late.",
    "“Rename 200 recordings” needs mv, which was left out.",
  ]
}

test "a lesson that runs over isn't ready" {
  tab = open_mayas_way(:compare)
  tab.click("Use Tomás’s Searching with grep")
  tab.click("Use Tomás’s Finding files")
  expect tab.is_visible("It runs 15 min over")
  expect tab.is_visible("It ends at 15:15, and the day ends at 15:00.")
  expect tab.texts(css(".verdict")) == ["Not ready yet"]
}

test "the next difference is the first that's open" {
  tab = open_tab("/")
  tab.click("Use Maya’s Finding your way around")
  tab.click("Go to the next one")
  expect tab.is_focused(css(pair_of("Treasure hunt")))
}

type Flaw = nothing | unsettled | gap | overrun | empty

// Each lesson has just the one flaw, so that no other can hide a verdict that overlooks it.
fn open_lesson_with(flaw: Flaw) -> BrowserTab {
  var merge = example_merge()
  merge.settle_rest(:left)
  match flaw {
    :nothing => {}
    :unsettled => merge.unpair_by_hand(id_of(merge, "Finding files"))
    :gap => merge.leave_out([id_of(merge, "Wildcards")])
    :overrun => merge.day.end = 14 * 60 + 14
    :empty => merge.leave_out(merge.lesson().map(entry => entry.id))
  }

  open_on(merge)
}

test "any one flaw takes away ready, wherever the page says it" {
  flaw = each(Flaw.nothing, Flaw.unsettled, Flaw.gap, Flaw.overrun, Flaw.empty)
  is_ready = flaw == :nothing
  tab = open_lesson_with(flaw)
  expect tab.count(css(".check.met")) == if is_ready { 3 } else { 2 }
  expect tab.texts(css(".verdict")) == [if is_ready { "Ready to teach" } else { "Not ready yet" }]
  expect tab.count(css(".verdict.ready")) == Int(is_ready)

  tab.click("Handout")
  expect tab.texts(css(".stamp")) == [if is_ready { "Ready" } else { "Draft" }]
  expect tab.count(css(".stamp.ready")) == Int(is_ready)
  if flaw == :empty { return }

  tab.click("Download Markdown")
  expect tab.downloads()[0].text().lines()[3]
    == if is_ready { "> Ready to teach." } else { "> DRAFT: not ready to teach." }
}
