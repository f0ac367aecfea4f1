// The two versions that the page opens with. Each can be taught as it stands, but they disagree on
// nearly everything, including whether loops or scripts come first.
import ../rules/version { Version }

const maya_text: Str = embed "maya.md"
const tomas_text: Str = embed "tomas.md"

pub const maya: Version = version.read(maya_text) catch _ { panic("maya.md can't be read") }
pub const tomas: Version = version.read(tomas_text) catch _ { panic("tomas.md can't be read") }

expect maya.text() == maya_text and tomas.text() == tomas_text
