// The merged lesson as a file. It's a version too, so it can be merged again another year.
import ./agenda
import ./day { clock_text }
import ./merge { Merge }
import ./version { Version }
import ./pair { sections_of }

pub fn markdown(merge: Merge) -> Text {
  merged = Version {
    title: merge.title(),
    instructor: "{merge.name(:left)} and {merge.name(:right)}",
    sections: sections_of(merge.lesson()),
  }

  merged.text(preface: summary(merge) + schedule(merge) + cut_list(merge))
}

fn summary(merge: Merge) -> List<Text> {
  checked = merge.review()
  [
    version.verdict(checked.is_ready()),
    "{checked.timetable.sum_text()}, ending at {clock_text(checked.timetable.end())}.",
  ]
}

fn schedule(merge: Merge) -> List<Text> {
  var lines = List<Text>()
  for item in agenda.items(merge) {
    if item.slot.pause is some(pause) {
      lines.push("- {clock_text(pause.start)} {pause.kind.label} ({pause.minutes} min)")
    }

    lines.push(
      "- {clock_text(item.slot.start)} {item.entry.section.title} ({item.slot.minutes} min)"
    )
  }

  lines
}

fn cut_list(merge: Merge) -> List<Text> {
  labels = agenda.skips_when_late(merge).map(cut => cut.label())
  if labels.is_empty() {
    []
  } else {
    ["", "Safe to cut, in any combination: {labels.join("; ")}."]
  }
}
