import ./helpers { example_merge, id_of, titles_of }

fn mayas_way() -> Merge {
  var settled = example_merge()
  settled.settle_rest(:left)
  settled
}

test "Maya's lesson has six topic cuts" {
  offers = topic_cuts(mayas_way())
  expect offers.map(offer => {
    "{offer.cut.first().entry.section.title}, {offer.cut.minutes()}, {clock_text(offer.cut.ends_at)}"
  })
    == [
      "Finding your way around, 230, 09:25",
      "Making and moving files, 100, 11:50",
      "Wildcards, 165, 10:30",
      "Pipes and filters, 100, 11:50",
      "Loops, 105, 11:45",
      "Shell scripts, 55, 13:20",
    ]
  expect titles_of(offers[4].cut.rows.map(row => row.entry))
    == ["Loops", "Rename 200 recordings", "Shell scripts", "Tally the whole survey"]
  expect offers[4].lost_ideas() == ["loops", "variables", "scripts"]
}

test "an unmet need holds up the topic cuts, and an open difference doesn't" {
  var begun = example_merge()
  begun.choose(id_of(begun, "Loops"), :only(:left))
  expect begun.review().open_differences > 0 and topic_cuts(begun).size == 2
  begun.move(id_of(begun, "Loops"), id_of(begun, "Wildcards"))
  expect topic_cuts(begun).is_empty()
}
