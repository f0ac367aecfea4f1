import ./helpers { example_merge, id_of, merge_of, section_of }

test "the file gives the verdict, the times and the cuts" {
  var merge = example_merge()
  merge.day.longest_stretch = 30
  expect markdown(merge).lines()[..12] == [
    "# The Unix Shell for Field Biologists",
    "instructor: Maya and Tomás",
    "",
    "> DRAFT: not ready to teach.",
    "> 50 min of sections + 30 min of breaks = 80 min, ending at 10:20.",
    "> - 09:00 Welcome and setup (15 min)",
    "> - 09:15 Break (15 min)",
    "> - 09:30 Making and moving files (25 min)",
    "> - 09:55 Break (15 min)",
    "> - 10:10 Wrap-up (10 min)",
    "> ",
    "> Safe to cut, in any combination: Making and moving files.",
  ]
}

test "the file can be opened as a version" {
  var merge = example_merge()
  merge.settle_rest(:right)
  expect markdown(merge).contains("> Ready to teach.")
  expect version.read(markdown(merge)).sections == sections_of(merge.lesson())
}

test "the file gives lunch its own minutes, and lists every safe cut" {
  var merge = example_merge()
  merge.settle_rest(:left)
  lines = markdown(merge).lines()
  expect lines.has("> - 10:20 Break (15 min)") and lines.has("> - 12:05 Lunch (45 min)")
  expect lines.has(
    "> Safe to cut, in any combination: Treasure hunt; The busiest site; Rename 200 recordings; Tally the whole survey."
  )
}

test "of two takes with one title, the file says which is safe to cut" {
  drill = section_of("Drill", 10, needs: "for")
  var merge = merge_of(
    [section_of("Loops", 30, gives: "for"), drill],
    [section_of("Loops", 30, gives: "while"), drill],
  )
  merge.choose(id_of(merge, "Loops"), :both)
  expect markdown(merge)
    .lines()
    .has("> Safe to cut, in any combination: “Loops” at 09:30; “Drill” at 10:00.")
}
