// Guesses which sections of two versions are takes on the same thing.
import unicode
import ./section { Section }

// Likeness runs from 0 to 100, and sections that are less alike than this are left apart.
const least_likeness = 30

const filler_words: List<Text> = [
  "a", "an", "and", "the", "of", "for", "to", "in", "on", "with", "your", "exercise", "challenge",
]

// Returns positions in `left` and `right`. The most alike are paired first, and nothing twice.
pub fn related(left: [Section], right: [Section]) -> List<(Int, Int)> {
  claim every i in 0..result.size {
    every j in 0..i { result[i].0 != result[j].0 and result[i].1 != result[j].1 }
  }

  var candidates = List<(Int, Int, Int)>()
  for i, one in left {
    for j, other in right {
      score = likeness(one, other)
      if score >= least_likeness { candidates.push((score, i, j)) }
    }
  }

  var pairs = List<(Int, Int)>()
  for (_, i, j) in candidates.sorted_by(((score, _, _)) => -score) {
    if not pairs.any(pair => pair.0 == i or pair.1 == j) { pairs.push((i, j)) }
  }

  pairs
}

fn likeness(one: Section, other: Section) -> Int {
  if one.is_same_as(other) { return 100 }

  titles = overlap(title_words(one.title), title_words(other.title))
  needs = overlap(one.needs, other.needs)

  // An exercise is seldom a take on a talk, however much they have in common.
  if one.is_exercise != other.is_exercise {
    return if titles == 100 { least_likeness } else { 0 }
  }

  // What an exercise practices says what it's about, as what a talk teaches does.
  subject = if one.is_exercise { needs } else { overlap(one.provides, other.provides) }
  (45 * titles + 45 * subject + 9 * needs) / 100
}

// The percentage of the two lists' items that they share.
fn overlap(ones: [Text], others: [Text]) -> Int {
  if ones.is_empty() { return 0 }
  200 * ones.count(item => others.has(item)) / (ones.size + others.size)
}

// A final s is dropped, so that "loop" matches "Loops".
fn title_words(title: Str) -> List<Text> {
  lowered = unicode.lower(title)
  var words = List<Text>()
  for word in unicode.split_where(lowered, c => not unicode.is_word_char(c)) {
    if word.is_empty() or filler_words.has(word) { continue }
    words.push_unique(word.strip_suffix("s") else word)
  }

  words
}
