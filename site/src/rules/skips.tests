import ./helpers { lasting, section_of }
import ./plans_model { made_up }

const welcome = section_of("Welcome", 10, is_essential: true)
const loops = section_of("Loops", 30, gives: "loops, variables")
const loop_drill = section_of("Loop drill", 10, needs: "loops")
const scripts = section_of("Scripts", 30, gives: "scripts, variables")
const script_drill = section_of("Script drill", 10, needs: "scripts")
const quiz = section_of("Quiz", 10, needs: "variables")

test "the safe cuts come first, and then the topics in lesson order" {
  expect when_late([]).is_empty() and when_late([welcome]).is_empty()
  expect when_late([loops, scripts, script_drill, loop_drill]) == [[2], [3], [0, 3], [1, 2]]
}

test "a topic of 120 minutes is listed and a longer one isn't, but a safe cut may be any length" {
  expect when_late([welcome, lasting(110, loops), loop_drill]) == [[2], [1, 2]]
  expect when_late([welcome, lasting(111, loops), loop_drill]) == [[2]]
  expect when_late([welcome, lasting(121, loops)]) == [[1]]
}

test "no topic is listed while a need is unmet, even one that has nothing to do with it" {
  expect when_late([script_drill, loops, loop_drill]) == [[0], [2]]
}

test "a topic is left off if it counts on a safe cut to stay" {
  lesson = [loops, loop_drill, scripts, quiz]
  expect topics.topic_cuts(lesson) == [[0, 1]]
  expect when_late(lesson) == [[1], [2], [3]]
}

test "of two topics that count on each other, the later is listed, unless it's too long" {
  expect when_late([loops, loop_drill, scripts, script_drill, quiz]) == [[1], [3], [4], [2, 3]]
  long_scripts = lasting(111, scripts)
  expect when_late([loops, loop_drill, long_scripts, script_drill, quiz]) == [[1], [3], [4], [0, 1]]
}

test "of three topics that teach one thing, two are listed, though any two would be safe" {
  lesson = [
    loops,
    loop_drill,
    scripts,
    script_drill,
    section_of("Functions", 30, gives: "functions, variables"),
    section_of("Function drill", 10, needs: "functions"),
    quiz,
  ]
  expect when_late(lesson) == [[1], [3], [5], [6], [2, 3], [4, 5]]
}

test "topics that teach one thing are both listed if each takes whatever needs it" {
  exam = section_of("Exam", 10, needs: "loops, scripts, variables")
  expect when_late([loops, scripts, exam]) == [[2], [0, 2], [1, 2]]
}

// Teaches the lesson once for each combination of the items.
fn is_always_taught(lesson: [Section], items: [List<Int>]) -> Bool {
  var combinations: List<List<Int>> = [[]]
  for item in items { combinations += combinations.map(skipped => skipped + item) }
  for skipped in combinations {
    var known = List<Text>()
    for at, taught in lesson {
      if skipped.has(at) { continue }
      if not taught.needs.all(name => known.has(name)) { return false }
      known.extend(taught.provides)
    }
  }

  true
}

test "no combination strands a section, and one would with any short topic that's left off" {
  var clashes = 0, listed_topics = 0
  for seed in 0..400 {
    lesson = made_up(u64(seed), 9).0
    items = when_late(lesson)
    expect is_always_taught(lesson, items)
    for topic in topics.topic_cuts(lesson) {
      if items.has(topic) {
        listed_topics += 1
      } else if topic.sum(at => lesson[at].minutes) <= 120 {
        expect not is_always_taught(lesson, items + [topic])
        clashes += 1
      }
    }
  }

  // The lessons have to try both sides of the rule.
  expect clashes >= 20 and listed_topics >= 200
}
