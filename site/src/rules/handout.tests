import json
import ./cuts
import ./helpers { Sketch, example_merge, id_of, lesson_of, merge_of, section_of }
import ./skips

test "the file gives the verdict, the times and the cuts" {
  var merge = example_merge()
  merge.day.longest_stretch = 30
  expect markdown(merge).lines()[..12] == [
    "# The Unix Shell for Field Biologists",
    "instructor: Maya and Tomás",
    "",
    "> DRAFT: not ready to teach.",
    "> 50 min of sections + 30 min of breaks = 80 min, ending at 10:20.",
    "> - 09:00 Welcome and setup (15 min)",
    "> - 09:15 Break (15 min)",
    "> - 09:30 Making and moving files (25 min)",
    "> - 09:55 Break (15 min)",
    "> - 10:10 Wrap-up (10 min)",
    "> ",
    "> Safe to cut, in any combination: “Making and moving files” at 09:30.",
  ]
}

test "the file can be opened as a version" {
  var merge = example_merge()
  merge.settle_rest(:right)
  expect markdown(merge).contains("> Ready to teach.")
  expect version.read(markdown(merge)).sections == sections_of(merge.lesson())
}

test "the file gives lunch its own minutes, and lists every safe cut and short topic" {
  var merge = example_merge()
  merge.settle_rest(:left)
  lines = markdown(merge).lines()
  expect lines.has("> - 10:20 Break (15 min)") and lines.has("> - 12:05 Lunch (45 min)")
  expect lines.has(
    "> Safe to cut, in any combination: “Treasure hunt” at 09:40; “The busiest site” at 11:20; "
      + "“Rename 200 recordings” at 12:50; “Tally the whole survey” at 13:40; "
      + "“Making and moving files” at 09:55 with “Rename 200 recordings” at 12:50, "
      + "“Shell scripts” at 13:10 and “Tally the whole survey” at 13:40; "
      + "“Pipes and filters” at 10:50 with “The busiest site” at 11:20, "
      + "“Shell scripts” at 13:10 and “Tally the whole survey” at 13:40; "
      + "“Loops” at 11:35 with “Rename 200 recordings” at 12:50, "
      + "“Shell scripts” at 13:10 and “Tally the whole survey” at 13:40; "
      + "“Shell scripts” at 13:10 with “Tally the whole survey” at 13:40."
  )
}

test "of two takes with one title, the file says which is safe to cut" {
  drill = section_of("Drill", 10, needs: "for")
  var merge = merge_of(
    [section_of("Loops", 30, gives: "for"), drill],
    [section_of("Loops", 30, gives: "while"), drill],
  )
  merge.choose(id_of(merge, "Loops"), :both)
  expect markdown(merge)
    .lines()
    .has(
      "> Safe to cut, in any combination: “Loops” at 09:30; “Drill” at 10:00; "
        + "“Loops” at 09:00 with “Drill” at 10:00."
    )
}

// It reads the file as someone who's teaching from it would, by the titles and any times.
test "each name in the file’s list can mean just one row, which is the right one" (
  sketches: List<Sketch>,
) {
  var lesson = lesson_of(sketches.first_items(8))
  for at, edit listed in lesson {
    listed.title = if at % 3 == 0 { "Talk" } else { "Drill" }
  }

  var merge = merge_of(lesson, [])
  merge.settle_rest(:left)

  lines = markdown(merge).lines()
  rows = lines
    .filter_map(line => line.strip_prefix("> - "))
    .filter(row => { not row.contains("Break") and not row.contains("Lunch") })

  mentions = lines.filter_map(line => line.strip_prefix("> Safe to cut, in any combination: "))
  var meant = List<List<Int>>()
  for mention in mentions.flat_map(list => list.split_text("; ").list()) {
    meant.push(mention.split_text("“").list()[1..].flat_map(name => rows_called(rows, name)))
  }

  sections = sections_of(merge.lesson())
  spares: List<List<Int>> = cuts.safe_cuts(sections).map(at => [at])
  expect meant.first_items(spares.size) == spares
  expect meant == skips.when_late(sections)
}

fn rows_called(rows: [Str], name: Str) -> List<Int> {
  var found = List<Int>()
  for at, row in rows {
    (time, title) = row.cut_last('(').0.trim().cut_last(' ')
    is_at_time = not name.has(':') or name.contains(time)
    if name.contains(title else "") and is_at_time { found.push(at) }
  }

  found
}

table Spelling | typed: Str   | means: Str {
  flag_upper   | "ls -F"      | "listing"
  flag_lower   | "ls -f"      | "listing"
  title_case   | "Éditer Vim" | "editing"
  lower_case   | "éditer vim" | "editing"
  file_upper   | "Data.csv"   | "one file"
  file_lower   | "data.csv"   | "another file"
}

fn spelled_line(field: Str, names: [Spelling]) -> Text {
  if names.is_empty() {
    ""
  } else {
    "- {field}: {names.map(name => Text(name.typed)).join(", ")}\n"
  }
}

test "however names are spelled, they're saved and printed as typed, and match as they mean" (
  teaches: Set<Spelling>,
  needs: Set<Spelling>,
) {
  (taught, needed) = (teaches.into_list(), needs.into_list())
  sections = "## Talk (5 min)\n"
    + spelled_line("teaches", taught.filter(name => not name.typed.has('.')))
    + spelled_line("makes", taught.filter(name => name.typed.has('.')))
    + "\n## Drill (5 min)\n{spelled_line("needs", needed)}"
  text = "# Shell\ninstructor: Ada\n\n{sections}"
  saved = json.encode(Merge(version.read(text), version.read(text)))
  merge = json.try_decode<Merge>(saved) else panic("it was refused")
  expect merge.version(:left).text() == text and merge.version(:right).text() == text
  expect markdown(merge).ends_with(sections)
  expect merge.review().is_ready()
    == needed.all(need => taught.any(name => name.means == need.means))
}
