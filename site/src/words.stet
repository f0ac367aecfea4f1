// Phrases that several parts of the page share.
import ./rules/pair { Entry }
import ./rules/timetable { Break }

pub fn and_list(items: [Text]) -> Text {
  last = items.last() else return ""
  if items.size == 1 { last } else { "{items[..items.size - 1].join(", ")} and {last}" }
}

pub fn title_list(entries: [Entry]) -> Text {
  and_list(entries.map(entry => "“{entry.section.title}”"))
}

expect and_list([]) == "" and and_list(["a"]) == "a" and and_list(["a", "b", "c"]) == "a, b and c"

pub fn pause_name(pause: Break) -> Str {
  if pause.kind == :lunch { "Lunch" } else { "Break" }
}
