// What Apply and the pencil change, and which choices they leave standing.
import ../example/example { maya, tomas }
import ./helpers {
  Edit, Step, edited, example_merge, id_of, in_both, merge_of, section_of, take_step, titles_of,
}

test "changing a shared section in one version makes it a difference" {
  var merge = example_merge(), longer = tomas
  longer.sections[0].minutes = 20
  merge.revise(:right, longer)
  expect titles_of(merge.lesson()) == in_both[1..]
  expect merge.review().open_differences == 14

  merge.revise(:right, tomas)
  expect merge == example_merge()
}

test "a revision reopens only the sections that it changes" {
  var merge = example_merge(), longer = maya
  merge.settle_rest(:left)
  longer.sections[2].minutes = 20
  merge.revise(:left, longer)
  expect titles_of(merge.pairs.filter(row => row.is_open()).map(row => row.first()))
    == ["Treasure hunt"]
  expect merge.lesson().size == 11
}

test "a revision is taken in whole, and nothing that it changes stays settled" (
  steps: List<Step>,
  side: Side,
  edits: List<Edit>,
) {
  var merge = example_merge()
  for step in steps.first_items(4) { take_step(edit merge, step) }
  merge.settle_rest(side)
  (before, revised) = (copy merge, edited(merge.version(side), edits))
  merge.revise(side, revised)
  expect merge.version(side) == revised
    and merge.version(side.other()) == before.version(side.other())

  for row in merge.pairs {
    was = before.pair_with(row.first().id)
    if was is some(same) and contents(same) == contents(row) {
      expect merge.choice_in(row) == before.choice_in(same)
    } else {
      expect row.is_open() or row.is_shared()
    }
  }
}

fn contents(row: Pair) -> List<(Int, Section)> {
  row.entries().map(entry => (entry.id, entry.section))
}

// This knows a section by what it says, as its instructor does, and not by its id.
test "a section that a revision leaves alone keeps its partner and its choice" (
  side: Side,
  edits: List<Edit>,
) {
  var merge = example_merge()
  for entry in merge.entries(side) {
    var retitled = copy entry.section
    retitled.title = "Part {entry.position % 3}"
    merge.rewrite(entry.id, retitled)
  }

  merge.settle_rest(side)
  (before, revised) = (copy merge, edited(merge.version(side), edits))
  merge.revise(side, revised)
  expect merge.version(side) == revised
  for entry in before.entries(side) {
    if not revised.sections.has(entry.section) { continue }
    was = before.pair_with(entry.id) else panic("it was there")
    expect merge.pairs.any(row => {
      sections_of(row.entries()) == sections_of(was.entries())
        and merge.choice_in(row) == before.choice_in(was)
    })
  }
}

test "the pencil changes one take on a section, and leaves its rival and the lesson's order alone" {
  var merge = example_merge(), (hers, his) = (maya, tomas)
  merge.choose(id_of(merge, "Loops"), :both)
  order = titles_of(merge.lesson())
  side = each(Side.left, Side.right)
  edit changed = if side == :left { hers.sections[7] } else { his.sections[8] }
  changed.minutes = 7
  merge.rewrite(id_of(merge, changed.title), changed)
  expect merge.version(:left) == hers and merge.version(:right) == his
  expect titles_of(merge.lesson()) == order
}

test "two takes that are rewritten to be the same are taught once" {
  var merge = example_merge()
  (hers, his) =
    (id_of(merge, "Finding your way around"), id_of(merge, "Navigating the file system"))
  merge.choose(hers, :both)
  merge.rewrite(his, maya.sections[1])
  expect titles_of(merge.lesson()).count(title => title == "Finding your way around") == 1
}

test "deleting one of several sections with the same title leaves the others as they were" {
  drills = [section_of("Exercise", 10), section_of("Exercise", 20), section_of("Exercise", 30)]
  var merge = merge_of(drills, drills)
  merge.revise(:left, Version { ..merge.version(:left), sections: copy drills[1..] })
  expect sections_of(merge.lesson()) == drills[1..]
  expect merge.review().open_differences == 1
}

// A talk, and what becomes of the Questions after it. Every Questions is the very same section.
type Questions = absent | kept | left_out
data Talk { questions: Questions, is_revised: Bool, is_longer: Bool }

fn talks_with_questions(talks: [Talk], has_questions: fn(Talk) -> Bool) -> List<Section> {
  var sections = List<Section>()
  for at, talk in talks {
    sections.push(section_of("Talk{at}", 20))
    if has_questions(talk) { sections.push(section_of("Questions", 5)) }
  }

  sections
}

test "each copy of a section keeps its own place and choice, as others are deleted or added" (
  drawn: List<Talk>,
  is_deleting: Bool,
  first: Side,
) {
  talks = drawn.first_items(6)
  full = talks_with_questions(talks, talk => talk.questions != :absent)
  fewer = talks_with_questions(talks, talk => talk.questions != :absent and not talk.is_revised)
  var (before, after) = if is_deleting { (full, fewer) } else { (fewer, full) }
  var merge = merge_of(before, before)
  for at, talk in talks {
    if talk.questions == :left_out and (is_deleting or not talk.is_revised) {
      place = before.find(section_of("Talk{at}", 20)) else panic("it's there")
      merge.choose(merge.entries(:left)[place + 1].id, :neither)
    }
  }

  // Only a copy that was there before can have been left out.
  var expected = talks_with_questions(talks, talk => {
    if talk.is_revised {
      not is_deleting and talk.questions != :absent
    } else {
      talk.questions == :kept
    }
  })

  // The talks that tell the copies apart may change in the same revision.
  for at, talk in talks {
    if not talk.is_longer { continue }
    for edit listed in after {
      if listed.title == "Talk{at}" { listed.minutes = 25 }
    }

    for edit listed in expected {
      if listed.title == "Talk{at}" { listed.minutes = 25 }
    }
  }

  for side in [first, first.other()] {
    merge.revise(side, Version { ..merge.version(side), sections: after })
  }

  expect sections_of(merge.lesson()) == expected and merge.review().open_differences == 0
}

test "a section that one version has more copies of is paired with those in the same places" (
  drawn: List<Talk>,
  side: Side,
) {
  talks = drawn.first_items(6)
  full = talks_with_questions(talks, talk => talk.questions != :absent)
  fewer = talks_with_questions(talks, talk => talk.questions != :absent and not talk.is_revised)
  merge = if side == :left { merge_of(full, fewer) } else { merge_of(fewer, full) }
  expect sections_of(merge.lesson()) == fewer
}
