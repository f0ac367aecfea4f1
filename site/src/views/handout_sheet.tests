import test_tabs { css, open_tab }

with test_tabs

test "the handout has the times, the safe cuts and the stamp" {
  tab = open_tab("/")
  tab.click("Settle the rest Maya’s way")
  tab.click("Handout")
  expect tab.texts(css(".stamp")) == ["Ready"]
  expect tab.texts(css(".handout .clock")).join(" ")
    == "09:00 09:15 09:40 09:55 10:20 10:35 10:50 11:20 11:35 12:05 12:50 13:10 13:40 14:05"
  expect tab.texts(css(".handout .minutes")).join(" ").replace(" min", "")
    == "15 25 15 25 15 15 30 15 30 45 20 30 25 10"
  expect tab.texts(css("h3:has(.spare) > span"))
    == ["Treasure hunt", "The busiest site", "Rename 200 recordings", "Tally the whole survey"]
  expect tab.texts(css(".if-late p")) == ["Skip any of these, in any combination:"]
  expect tab.texts(css(".if-late li")) == [
    "“Treasure hunt” at 09:40 (15 min)",
    "“The busiest site” at 11:20 (15 min)",
    "“Rename 200 recordings” at 12:50 (20 min)",
    "“Tally the whole survey” at 13:40 (25 min)",
  ]
}

test "an unfinished lesson is stamped as a draft, on the sheet and in the file" {
  tab = open_tab("/")
  tab.click("Handout")
  expect tab.texts(css(".stamp")) == ["Draft"]
  expect tab.texts(css(".handout .unmet")) == ["Not yet provided: paths."]

  tab.click("Download Markdown")
  [saved] = tab.downloads() else panic("expected one download")
  expect saved.name == "the-unix-shell-for-field-biologists.md" and saved.text().contains("DRAFT")
}

test "an exercise that a later one needs isn't marked safe to cut, and a spare talk is" {
  tab = open_tab("/")
  tab.click("Settle the rest Tomás’s way")
  tab.click("Handout")
  expect tab.texts(css("h3:has(.spare) > span"))
    == ["The busiest site for owls", "Finding files", "A report for each species"]
}
