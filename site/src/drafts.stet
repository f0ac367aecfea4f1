// Text that's been typed under Versions but not applied yet. It outlasts a reload.
import json { Json }
import storage
import ./rules/pair { Side }

data Drafts { left: Text? = none, right: Text? = none }
Drafts is Json

live saved = storage.slot("drafts", Drafts {})

pub fn get(side: Side) -> Text? {
  if side == :left { @saved.value.left } else { @saved.value.right }
}

pub fn set(side: Side, text: Text?) {
  @saved.change(it => if side == :left { it.left = copy text } else { it.right = copy text })
}

pub fn exist() -> Bool { @saved.value != Drafts {} }

pub fn clear() { @saved.set(Drafts {}) }
