// Guesses which sections of two versions are takes on the same thing.
import unicode
import ./section { Section }

// Likeness runs from 0 to 100, and sections that are less alike than this are left apart.
const least_likeness = 30

const filler_words: List<Text> = [
  "a", "an", "and", "the", "of", "for", "to", "in", "on", "with", "your", "exercise", "challenge",
]

// Returns positions in `left` and `right`, of those that `may_pair`. The most alike are paired
// first, and nothing twice.
pub fn related(
  left: [Section],
  right: [Section],
  may_pair: fn(Int, Int) -> Bool,
) -> List<(Int, Int)> {
  claim every i in 0..result.size {
    every j in 0..i { result[i].0 != result[j].0 and result[i].1 != result[j].1 }
  }

  claim every pair in result {
    0 <= pair.0 < left.size
      and 0 <= pair.1 < right.size
      and may_pair(pair.0, pair.1)
      and likeness(left[pair.0], right[pair.1]) >= least_likeness
  }

  // Two sections that are alike enough stay apart only if one has a partner that's as good.
  claim every i in 0..left.size {
    every j in 0..right.size {
      if may_pair(i, j) and likeness(left[i], right[j]) >= least_likeness {
        any pair in result {
          (pair.0 == i or pair.1 == j)
            and likeness(left[pair.0], right[pair.1]) >= likeness(left[i], right[j])
        }
      }
    }
  }

  var pairs = List<(Int, Int)>()
  in_step = line_up(left, right)
  ranked = candidates(left, right, may_pair)
    .sorted_by(((score, i, j)) => (-score, not in_step.has((i, j))))
  for at, (_, i, j) in ranked {
    invariant every pair in pairs {
      any tried in ranked[..at] { (tried.1, tried.2) == pair }
    }

    invariant every tried in ranked[..at] {
      any pair in pairs {
        (pair.0 == tried.1 or pair.1 == tried.2)
          and likeness(left[pair.0], right[pair.1]) >= tried.0
      }
    }

    if not pairs.any(pair => pair.0 == i or pair.1 == j) { pairs.push((i, j)) }
  }

  pairs
}

// Each is a likeness, and the positions of the two sections that have it.
fn candidates(
  left: [Section],
  right: [Section],
  may_pair: fn(Int, Int) -> Bool,
) -> List<(Int, Int, Int)> {
  claim every (score, i, j) in result {
    0 <= i < left.size
      and 0 <= j < right.size
      and may_pair(i, j)
      and score == likeness(left[i], right[j])
      and score >= least_likeness
  }

  claim every i in 0..left.size {
    every j in 0..right.size {
      score = likeness(left[i], right[j])
      not may_pair(i, j) or score < least_likeness or result.has((score, i, j))
    }
  }

  var found = List<(Int, Int, Int)>()
  for i, one in left {
    for j, other in right {
      if not may_pair(i, j) { continue }
      score = likeness(one, other)
      if score >= least_likeness { found.push((score, i, j)) }
    }
  }

  found
}

// For each section of a revision, the position of the one that it's a revision of, if any.
pub fn originals(before: [Section], revised: [Section]) -> List<Int?> {
  var found = List<Int?>.filled(revised.size, none)
  for (was, now) in namesakes(before, revised) {
    if found[now] is none and not found.has(was) { found[now] = was }
  }

  found
}

// The positions of every two sections with one title. Exact copies come first, and then those that
// are in the same place among the others.
pub fn namesakes(ones: [Section], others: [Section]) -> List<(Int, Int)> {
  claim every (i, j) in result { 0 <= i < ones.size and 0 <= j < others.size }
  claim every i, one in ones {
    every j, other in others { result.has((i, j)) == (one.title == other.title) }
  }

  var found = List<(Int, Int)>()
  for i, one in ones {
    invariant every (a, b) in found {
      0 <= a < ones.size and 0 <= b < others.size and ones[a].title == others[b].title
    }

    for j, other in others {
      if one.title == other.title { found.push((i, j)) }
    }
  }

  in_step = line_up(ones, others)
  found.sorted_by(((i, j)) => (not ones[i].is_same_as(others[j]), not in_step.has((i, j))))
}

// Tells apart sections that have one title, by their places. It matches as much of the two lists as
// it can with both kept in order. Where that leaves a choice, the first of a title goes with the
// first and the second with the second, or else the earliest is taken.
fn line_up(ones: [Section], others: [Section]) -> Set<(Int, Int)> {
  var matched = Set<(Int, Int)>()
  (my_turns, their_turns) = (turns_in(ones), turns_in(others))
  if (my_turns + their_turns).all(turn => turn == 0) { return matched }

  // best[i][j] rates the best matching from those positions on, by its likeness and then its turns.
  var best = List.filled(ones.size + 1, List.filled(others.size + 1, (0, 0)))
  for i, one in reverse ones {
    for j, other in reverse others {
      best[i][j] = max(best[i + 1][j], best[i][j + 1])
      score = likeness(one, other)
      if score < least_likeness and one.title != other.title { continue }

      lateness = if my_turns[i] == their_turns[j] { 0 } else { my_turns[i] + their_turns[j] }
      rest = best[i + 1][j + 1]
      best[i][j] = max(best[i][j], (rest.0 + max(score, least_likeness), rest.1 - lateness))
    }
  }

  var i = 0, j = 0
  while i < ones.size and j < others.size {
    if best[i][j] == best[i + 1][j] {
      i += 1
    } else if best[i][j] == best[i][j + 1] {
      j += 1
    } else {
      matched.add((i, j))
      (i, j) = (i + 1, j + 1)
    }
  }

  matched
}

// For each section, how many earlier ones have its title.
fn turns_in(sections: [Section]) -> List<Int> {
  List.filled_by(
    sections.size,
    at => sections[..at].count(earlier => earlier.title == sections[at].title),
  )
}

fn likeness(one: Section, other: Section) -> Int {
  claim if one.is_same_as(other) { result == 100 }
  claim if not title_words(one.title).is_empty() and one.title == other.title {
    result >= least_likeness
  }

  claim if result >= least_likeness {
    one.is_same_as(other)
      or title_words(one.title).any(word => title_words(other.title).has(word))
      or one.provides.any(name => other.provides.has(name))
      or one.needs.any(name => other.needs.has(name))
  }

  if one.is_same_as(other) { return 100 }

  titles = overlap(title_words(one.title), title_words(other.title))
  needs = overlap(one.needs, other.needs)

  // An exercise is seldom a take on a talk, however much they have in common.
  if one.is_exercise != other.is_exercise {
    return if titles == 100 { least_likeness } else { 0 }
  }

  // What an exercise practices says what it's about, as what a talk teaches does.
  subject = if one.is_exercise { needs } else { overlap(one.provides, other.provides) }
  (45 * titles + 45 * subject + 9 * needs) / 100
}

// The percentage of the two lists' items that they share.
fn overlap(ones: [Text], others: [Text]) -> Int {
  claim result >= 0
  claim if ones == others and not ones.is_empty() { result == 100 }
  claim result == 0 or ones.any(item => others.has(item))

  if ones.is_empty() { return 0 }
  200 * ones.count(item => others.has(item)) / (ones.size + others.size)
}

// A final s is dropped, so that "loop" matches "Loops".
fn title_words(title: Str) -> List<Text> {
  lowered = unicode.lower(title)
  var words = List<Text>()
  for word in unicode.split_where(lowered, c => not unicode.is_word_char(c)) {
    if word.is_empty() or filler_words.has(word) { continue }
    words.push_unique(word.strip_suffix("s") else word)
  }

  words
}
