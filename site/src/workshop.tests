import ./rules/handout
import ./rules/section { Section }
import ./rules/weave { Weave }

// A merge as the first release saved it: a shared section, a settled pair and an open single.
const saved_text = """
  \{"left":\{"title":"Git","instructor":"Ada"},"right":\{"title":"Git","instructor":"Ben"},"pairs":[
  \{"left":\{"id":0,"side":"left","position":0,"section":\{"title":"Hello","minutes":5}},
  "right":\{"id":3,"side":"right","position":0,"section":\{"title":"Hello","minutes":5}}},
  \{"left":\{"id":1,"side":"left","position":1,"section":\{"title":"Commits","minutes":20}},
  "right":\{"id":4,"side":"right","position":1,"section":\{"title":"Commits","minutes":25}},
  "is_settled":true},
  \{"left":\{"id":2,"side":"left","position":2,"section":\{"title":"Tags","minutes":10}}}],
  "order":[4,0],"lead":"left","day":\{"start":540,"end":600},"next_id":5}
  """

test "a saved merge is read with its lesson in order" {
  read = read_merge(saved_text) else panic("it was refused")
  expect read.lesson().map(entry => "{entry.section.title} {entry.section.minutes}")
    == ["Commits 25", "Hello 5"]
  expect read.review().open_differences == 1
}

test "a saved merge whose parts disagree is refused" {
  (sound, damaged) = each(
    // The lesson has a section twice, one that's gone, one that's open, or both halves of one.
    (`[4,0]`, `[4,0,4]`),
    (`[4,0]`, `[4,0,7]`),
    (`[4,0]`, `[4,0,2]`),
    (`[4,0]`, `[4,0,3]`),
    // An id is used twice, or is about to be.
    (`"id":2`, `"id":1`),
    (`"id":3`, `"id":0`),
    (`"next_id":5`, `"next_id":4`),
    // There are no ids left for new sections.
    (`"next_id":5`, `"next_id":9223372036854775807`),
    // A section is on the wrong side, or in another's place.
    (`"id":2,"side":"left"`, `"id":2,"side":"right"`),
    (`"position":2`, `"position":1`),
  )
  expect saved_text.contains(sound)
  expect read_merge(saved_text.replace(sound, damaged)) is none
}

test "whatever a number in a saved merge is changed to, it's refused or can be worked on" {
  field = each(`"id":2`, `"position":2`, `"minutes":20`, `"start":540`, `"end":600`, `"next_id":5`)
  number = each(Int.min_value(), -1, 0, 1439, 1 << 53, Int.max_value() - 1, Int.max_value())
  var merge = read_merge(saved_text.replace(field, "{field.cut(':').0}:{number}")) else return
  merge.revise(:right, example.tomas)
  merge.settle_rest(:right)
  expect merge.version(:right) == example.tomas and Weave(merge).span > 0
  expect handout.markdown(merge).contains("## Finding files")
}

// This was saved before the page noted what's done by hand. The two Tags were unpaired, Hello was
// paired with Welcome, and the page paired the Commits.
const rearranged_text = """
  \{"left":\{"title":"Git","instructor":"Ada"},"right":\{"title":"Git","instructor":"Ben"},"pairs":[
  \{"left":\{"id":0,"side":"left","position":0,"section":\{"title":"Hello","minutes":5}},
  "right":\{"id":3,"side":"right","position":0,"section":\{"title":"Welcome","minutes":5}}},
  \{"left":\{"id":1,"side":"left","position":1,
  "section":\{"title":"Commits","minutes":20,"provides":["git add"]}},
  "right":\{"id":4,"side":"right","position":1,
  "section":\{"title":"Staging","minutes":25,"provides":["git add"]}}},
  \{"left":\{"id":2,"side":"left","position":2,"section":\{"title":"Tags","minutes":10}}},
  \{"right":\{"id":5,"side":"right","position":2,"section":\{"title":"Tags","minutes":15}}}],
  "order":[],"lead":"left","day":\{"start":540,"end":600},"next_id":6}
  """

test "in a merge from an earlier release, what was paired or unpaired by hand stands too" {
  var merge = read_merge(rearranged_text) else panic("it was refused")
  var revised = merge.version(:right)
  for edit listed in revised.sections { listed = Section(listed.title, 40) }

  merge.revise(:right, revised)
  expect merge.pairs.map(row => row.entries().map(entry => entry.id))
    == [[0, 3], [1], [2], [4], [5]]
}
