// Guesses which sections of two versions are takes on the same thing.
import unicode
import ./section { Section }

// Likeness runs from 0 to 100, and sections that are less alike than this are left apart.
const least_likeness = 30

const filler_words: List<Text> = [
  "a", "an", "and", "the", "of", "for", "to", "in", "on", "with", "your", "exercise", "challenge",
]

// Returns positions in `left` and `right`. The most alike are paired first, and nothing twice.
pub fn related(left: [Section], right: [Section]) -> List<(Int, Int)> {
  claim every i in 0..result.size {
    every j in 0..i { result[i].0 != result[j].0 and result[i].1 != result[j].1 }
  }

  claim every pair in result {
    0 <= pair.0 < left.size
      and 0 <= pair.1 < right.size
      and likeness(left[pair.0], right[pair.1]) >= least_likeness
  }

  // Two sections that are alike enough stay apart only if one has a partner that's as good.
  claim every i in 0..left.size {
    every j in 0..right.size {
      if likeness(left[i], right[j]) >= least_likeness {
        any pair in result {
          (pair.0 == i or pair.1 == j)
            and likeness(left[pair.0], right[pair.1]) >= likeness(left[i], right[j])
        }
      }
    }
  }

  var pairs = List<(Int, Int)>()
  ranked = candidates(left, right).sorted_by(((score, _, _)) => -score)
  for at, (_, i, j) in ranked {
    invariant every pair in pairs {
      any tried in ranked[..at] { (tried.1, tried.2) == pair }
    }

    invariant every tried in ranked[..at] {
      any pair in pairs {
        (pair.0 == tried.1 or pair.1 == tried.2)
          and likeness(left[pair.0], right[pair.1]) >= tried.0
      }
    }

    if not pairs.any(pair => pair.0 == i or pair.1 == j) { pairs.push((i, j)) }
  }

  pairs
}

// Each is a likeness, and the positions of the two sections that have it.
fn candidates(left: [Section], right: [Section]) -> List<(Int, Int, Int)> {
  claim every (score, i, j) in result {
    0 <= i < left.size
      and 0 <= j < right.size
      and score == likeness(left[i], right[j])
      and score >= least_likeness
  }

  claim every i in 0..left.size {
    every j in 0..right.size {
      score = likeness(left[i], right[j])
      score < least_likeness or result.has((score, i, j))
    }
  }

  var found = List<(Int, Int, Int)>()
  for i, one in left {
    for j, other in right {
      score = likeness(one, other)
      if score >= least_likeness { found.push((score, i, j)) }
    }
  }

  found
}

fn likeness(one: Section, other: Section) -> Int {
  claim if one.is_same_as(other) { result == 100 }
  claim if not title_words(one.title).is_empty() and one.title == other.title {
    result >= least_likeness
  }

  claim if result >= least_likeness {
    one.is_same_as(other)
      or title_words(one.title).any(word => title_words(other.title).has(word))
      or one.provides.any(name => other.provides.has(name))
      or one.needs.any(name => other.needs.has(name))
  }

  if one.is_same_as(other) { return 100 }

  titles = overlap(title_words(one.title), title_words(other.title))
  needs = overlap(one.needs, other.needs)

  // An exercise is seldom a take on a talk, however much they have in common.
  if one.is_exercise != other.is_exercise {
    return if titles == 100 { least_likeness } else { 0 }
  }

  // What an exercise practices says what it's about, as what a talk teaches does.
  subject = if one.is_exercise { needs } else { overlap(one.provides, other.provides) }
  (45 * titles + 45 * subject + 9 * needs) / 100
}

// The percentage of the two lists' items that they share.
fn overlap(ones: [Text], others: [Text]) -> Int {
  claim result >= 0
  claim if ones == others and not ones.is_empty() { result == 100 }
  claim result == 0 or ones.any(item => others.has(item))

  if ones.is_empty() { return 0 }
  200 * ones.count(item => others.has(item)) / (ones.size + others.size)
}

// A final s is dropped, so that "loop" matches "Loops".
fn title_words(title: Str) -> List<Text> {
  lowered = unicode.lower(title)
  var words = List<Text>()
  for word in unicode.split_where(lowered, c => not unicode.is_word_char(c)) {
    if word.is_empty() or filler_words.has(word) { continue }
    words.push_unique(word.strip_suffix("s") else word)
  }

  words
}
