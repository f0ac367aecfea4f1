// What the handout says to skip when the day runs late. Each item is some positions in the lesson.
//
// Paper can't work the list out again after a cut, so its items have to be safe in any combination.
// A topic cut is only safe by itself: it may count on a section that another item takes.
import ./cuts
import ./needs
import ./section { Section }
import ./topics

// The instructors are never later than this.
const most_topic_minutes = 120

// The safe cuts, and then the topic cuts that are short enough and can join them.
pub fn when_late(lesson: [Section]) -> List<List<Int>> {
  spares: List<List<Int>> = cuts.safe_cuts(lesson).map(at => [at])
  if not needs.gaps(lesson).is_empty() { return spares }

  // Of two topics that clash, the later one is listed, since it's of use for more of the day.
  var listed = List<List<Int>>()
  for topic in reverse topics.topic_cuts(lesson) {
    if topic.sum(at => lesson[at].minutes) > most_topic_minutes { continue }
    more = [topic] + listed
    if can_combine(lesson, (copy spares) + more) { listed = more }
  }

  spares + listed
}

// The worst that can happen to a section is that every item is skipped but those that it's in. So
// each of its needs must have a provider that only ever goes along with it.
fn can_combine(lesson: [Section], items: [List<Int>]) -> Bool {
  for at, section in lesson {
    for name in section.needs {
      if not has_sure_provider(lesson, items, at, name) { return false }
    }
  }

  true
}

fn has_sure_provider(lesson: [Section], items: [List<Int>], position: Size, name: Text) -> Bool {
  for earlier in 0..position {
    if not lesson[earlier].provides.has(name) { continue }
    if items.all(item => not item.has(earlier) or item.has(position)) { return true }
  }

  false
}
