// The two versions that the page opens with. Each can be taught as it stands, but they disagree on
// nearly everything, including whether loops or scripts come first.
import ../rules/merge { Merge }
import ../rules/version { Version }

const maya_text: Str = embed "maya.md"
const tomas_text: Str = embed "tomas.md"
const blank_text: Str = embed "blank.md"

pub const maya: Version = version.read(maya_text) catch _ { panic("maya.md can't be read") }
pub const tomas: Version = version.read(tomas_text) catch _ { panic("tomas.md can't be read") }
const template: Version = version.read(blank_text) catch _ { panic("blank.md can't be read") }

pub fn start() -> Merge { Merge(maya, tomas) }

// A few sections that show the format, for instructors to write over.
pub fn blank() -> Merge {
  Merge(template, Version { ..template, instructor: "Second instructor" })
}

expect maya.text() == maya_text and tomas.text() == tomas_text
