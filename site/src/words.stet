// Phrases that several parts of the page share.
import unicode
import ./rules/pair { Entry }

pub fn and_list(items: [Text]) -> Text {
  last = items.last() else return ""
  if items.size == 1 { last } else { "{items[..items.size - 1].join(", ")} and {last}" }
}

pub fn title_list(entries: [Entry]) -> Text {
  and_list(entries.map(entry => "“{entry.section.title}”"))
}

expect and_list([]) == "" and and_list(["a"]) == "a" and and_list(["a", "b", "c"]) == "a, b and c"

// Turns "The Unix Shell" into "the-unix-shell".
pub fn file_stem(title: Str) -> Text {
  lowered = unicode.lower(title)
  parts = unicode
    .split_where(lowered, c => not unicode.is_word_char(c))
    .filter(part => not part.is_empty())
  if parts.is_empty() { "lesson" } else { parts.map(part => Text(part)).join("-") }
}

expect file_stem("Git / GitHub: Día 1") == "git-github-día-1" and file_stem("?") == "lesson"
