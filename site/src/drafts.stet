// Text that's been typed under Versions but not applied yet. It outlasts a reload.
import json { Json }
import storage
import ./rules/pair { Side }
import ./workshop

// Each base is the version's text as it stood when the typing began.
data Drafts {
  left: Text? = none,
  right: Text? = none,
  left_base: Text? = none,
  right_base: Text? = none,
}

Drafts is Json

live saved = storage.slot("drafts", Drafts {})

pub fn applied(side: Side) -> Text { workshop.current.version(side).text() }

// Text that the version has come to match, as by Undo, is no longer a draft.
pub fn get(side: Side) -> Text? {
  text = try (if side == :left { @saved.value.left } else { @saved.value.right })
  if text == applied(side) { none } else { text }
}

fn base(side: Side) -> Text {
  if get(side) is none { return applied(side) }
  (if side == :left { @saved.value.left_base } else { @saved.value.right_base }) else applied(side)
}

// Whether the version has changed since the typing began, so that applying it would undo that.
pub fn is_stale(side: Side) -> Bool { base(side) != applied(side) }

pub fn keep(side: Side, text: Text) {
  if text == applied(side) { discard(side) } else { set(side, text, base(side)) }
}

pub fn discard(side: Side) { set(side, none, none) }

fn set(side: Side, text: Text?, began_at: Text?) {
  @saved.change(it => it = match side {
    :left => Drafts { ..it, left: text, left_base: began_at }
    :right => Drafts { ..it, right: text, right_base: began_at }
  })
}

pub fn exist() -> Bool { Side.all.any(side => get(side) is not none) }

pub fn clear() { @saved.set(Drafts {}) }
