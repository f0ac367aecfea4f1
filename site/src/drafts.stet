// Text that's been typed under Versions but not applied yet. It outlasts a reload.
import json { Json }
import storage
import ./rules/pair { Side }

// Each base is the version's text as it stood when the typing began.
data Drafts {
  left: Text? = none,
  right: Text? = none,
  left_base: Text? = none,
  right_base: Text? = none,
}

Drafts is Json

live saved = storage.slot("drafts", Drafts {})

pub fn get(side: Side) -> Text? {
  if side == :left { @saved.value.left } else { @saved.value.right }
}

fn base(side: Side) -> Text? {
  if side == :left { @saved.value.left_base } else { @saved.value.right_base }
}

// Whether the version has changed since the typing began, so that applying it would undo that.
pub fn is_stale(side: Side, applied: Str) -> Bool { (base(side) else applied) != applied }

pub fn keep(side: Side, text: Text, applied: Text) {
  if text == applied { discard(side) } else { set(side, text, base(side) else applied) }
}

pub fn discard(side: Side) { set(side, none, none) }

fn set(side: Side, text: Text?, began_at: Text?) {
  @saved.change(it => it = match side {
    :left => Drafts { ..it, left: text, left_base: began_at }
    :right => Drafts { ..it, right: text, right_base: began_at }
  })
}

pub fn exist() -> Bool { @saved.value != Drafts {} }

pub fn clear() { @saved.set(Drafts {}) }
