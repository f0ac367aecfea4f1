import test_tabs { BrowserTab, css, open_tab }
import ../rules/helpers { merge_of, section_of }
import ./page_steps { apply_as_both, drag_up, open_mayas_way, open_on }

with test_tabs

const mayas_list: List<Text> = [
  "“Treasure hunt” at 09:40 (15 min)",
  "“The busiest site” at 11:20 (15 min)",
  "“Rename 200 recordings” at 12:50 (20 min)",
  "“Tally the whole survey” at 13:40 (25 min)",
  "“Making and moving files” at 09:55 with “Rename 200 recordings” at 12:50, "
    + "“Shell scripts” at 13:10 and “Tally the whole survey” at 13:40 (100 min)",
  "“Pipes and filters” at 10:50 with “The busiest site” at 11:20, "
    + "“Shell scripts” at 13:10 and “Tally the whole survey” at 13:40 (100 min)",
  "“Loops” at 11:35 with “Rename 200 recordings” at 12:50, "
    + "“Shell scripts” at 13:10 and “Tally the whole survey” at 13:40 (105 min)",
  "“Shell scripts” at 13:10 with “Tally the whole survey” at 13:40 (55 min)",
]

fn download_text(tab: BrowserTab) -> Text {
  tab.click("Download Markdown")
  tab.downloads().last()?.text() else panic("expected a download")
}

// Goes to the handout and reads its list, which the download always has to agree with.
fn late_list(tab: BrowserTab) -> List<Text> {
  tab.click("Handout")
  items = tab.texts(css(".if-late li"))
  labels = items.map(item => Text(item.cut_last('(').0.trim()))
  expect download_text(tab).lines().has("> Safe to cut, in any combination: {labels.join("; ")}.")
  items
}

// Shortens an item to its first title and its minutes, as in "“Loops” (105 min)".
fn in_brief(item: Str) -> Text {
  "{item.cut_text(" at ").0} ({item.cut_last('(').1 else panic("no minutes")}"
}

test "the handout has the times, the safe cuts, the short topics and the stamp" {
  tab = open_mayas_way(:compare)
  expect late_list(tab) == mayas_list
  expect tab.texts(css(".stamp")) == ["Ready"]
  expect tab.texts(css(".handout .clock")).join(" ")
    == "09:00 09:15 09:40 09:55 10:20 10:35 10:50 11:20 11:35 12:05 12:50 13:10 13:40 14:05"
  expect tab.texts(css(".handout .minutes")).join(" ").replace(" min", "")
    == "15 25 15 25 15 15 30 15 30 45 20 30 25 10"
  expect tab.texts(css("h3:has(.spare) > span"))
    == ["Treasure hunt", "The busiest site", "Rename 200 recordings", "Tally the whole survey"]
  expect tab.texts(css(".if-late p")) == ["Skip any of these, in any combination:"]

  tab.click("Timetable")
  expect tab.count(css("#topic-cuts .offer")) == 6
}

test "an unfinished lesson is stamped as a draft, on the sheet and in the file" {
  tab = open_tab("/")
  tab.click("Handout")
  expect tab.texts(css(".stamp")) == ["Draft"]
  expect tab.texts(css(".handout .unmet")) == ["Not yet provided: paths."]

  tab.click("Download Markdown")
  [saved] = tab.downloads() else panic("expected one download")
  expect saved.name == "the-unix-shell-for-field-biologists.md" and saved.text().contains("DRAFT")
}

test "an exercise that a later one needs isn't marked safe to cut, and a spare talk is" {
  tab = open_tab("/")
  tab.click("Settle the rest Tomás’s way")
  tab.click("Handout")
  expect tab.texts(css("h3:has(.spare) > span"))
    == ["The busiest site for owls", "Finding files", "A report for each species"]
}

test "a download that lists topics can be applied as a version, with the same sections" {
  set_time_limit(120s)
  tab = open_mayas_way(:handout)
  (titles, text) = (tab.texts(css(".handout li h3 > span")), download_text(tab))
  expect text.contains("; “Shell scripts” at 13:10 with “Tally the whole survey” at 13:40.\n")

  tab.click("Versions")
  tab.add_file("handout.md", "text/markdown", text.bytes)
  tab.drop_files(css(".editor.side-right"), ["handout.md"])
  hers = tab.value("Maya’s version").cut_text("## ").1
  expect tab.value("Maya and Tomás’s version").cut_text("## ").1 == hers
  tab.click("Compare")
  expect titles.size == 12 and tab.count(css(".pair")) == 12
}

fn set_minutes(tab: BrowserTab, title: Str, minutes: Int) {
  tab.click("Timetable")
  tab.click("Edit Maya’s {title}")
  tab.type("Minutes", "{minutes}")
  tab.click("Save")
}

test "a topic is listed at 120 minutes, and gone at 121" {
  set_time_limit(120s)
  tab = open_mayas_way(:compare)
  set_minutes(tab, "Loops", 45)
  topics = late_list(tab)[4..].list()
  expect topics.size == 4 and topics[2].starts_with("“Loops” at 12:20 with")
  expect topics[2].ends_with("(120 min)")

  set_minutes(tab, "Loops", 46)
  expect late_list(tab)[4..].map(item => in_brief(item)) == [
    "“Making and moving files” (100 min)",
    "“Pipes and filters” (100 min)",
    "“Shell scripts” (55 min)",
  ]
}

test "the list follows a topic cut and its Undo, and names all of a long topic's sections" {
  set_time_limit(120s)
  tab = open_mayas_way(:timetable)
  tab.click("Cut the topic Shell scripts at 13:10")
  items = late_list(tab)
  expect items[..3] == mayas_list[..3]
  expect items[3..].map(item => in_brief(item)) == [
    "“Making and moving files” (45 min)",
    "“Wildcards” (110 min)",
    "“Pipes and filters” (45 min)",
    "“Loops” (50 min)",
  ]
  expect items[4]
    == "“Wildcards” at 10:35 with “Pipes and filters” at 10:50, “The busiest site” at 11:20, "
      + "“Loops” at 11:35 and “Rename 200 recordings” at 12:50 (110 min)"

  tab.click("Undo")
  expect late_list(tab) == mayas_list
}

test "no topic is listed that would take an essential exercise" {
  tab = open_mayas_way(:timetable)
  tab.click("Edit Maya’s Tally the whole survey")
  tab.click("Essential, so never suggested as a cut")
  tab.click("Save")
  expect late_list(tab) == mayas_list[..3]
}

test "no topic is listed while a move leaves a need unmet" {
  set_time_limit(120s)
  tab = open_mayas_way(:compare)
  drag_up(tab, "Treasure hunt")
  expect late_list(tab) == ["“Treasure hunt” at 09:15 (15 min)"] + mayas_list[1..4]
}

test "a topic that would strand a section along with a safe cut is only on the Timetable" {
  lesson = [
    section_of("Loops", 20, gives: "loops, variables"),
    section_of("Drill", 10, needs: "loops"),
    section_of("Variables", 15, gives: "variables"),
    section_of("Quiz", 5, needs: "variables"),
  ]
  tab = open_on(merge_of(lesson, lesson))
  expect late_list(tab)
    == ["“Drill” at 09:20 (10 min)", "“Variables” at 09:30 (15 min)", "“Quiz” at 09:45 (5 min)"]
  tab.click("Timetable")
  expect tab.texts(css("#topic-cuts h3")) == ["Loops"]
}

test "a lesson with nothing to cut says so everywhere, and an empty one can't be downloaded" {
  set_time_limit(300s)
  tab = open_tab("/")
  apply_as_both(tab, "## Welcome (10 min, essential)")
  tab.click("Timetable")
  expect tab.texts(css("#safe-cuts p"))
    == ["There are none. Every section is essential, or another depends on it."]

  tab.click("Handout")
  expect tab.texts(css(".if-late p")) == ["Nothing can be skipped safely."]
  text = download_text(tab)
  expect text.contains("## Welcome") and not text.contains("Safe to cut")

  tab.click("Compare")
  tab.press_in("Leave out Welcome", "enter")
  tab.click("Handout")
  expect tab.is_disabled("Download Markdown")
}
