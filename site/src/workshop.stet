// The page's state: one merge, which is saved after every change.
import json
import storage
import extra/undo { History }
import widgets/toasts
import ./example/example
import ./rules/agenda
import ./rules/merge { Effects, Merge }
import ./rules/pair { Choice, Side }
import ./words { title_list }

live saved =
  storage.slot("merge", example.start(), from_text: read_merge, on.outside_change: @history.clear())

var history = History<Merge>.new(max_steps: 200)

pub live current = @saved.value
pub live lesson = @current.lesson()
pub live review = @current.review()
pub live items = agenda.items(@current)
pub live is_unreadable = @saved.is_unreadable
pub live can_undo = @history.can_undo()
pub live can_redo = @history.can_redo()

pub fn read_merge(text: Str) -> Merge? {
  found = try json.try_decode<Merge>(text)
  if found.is_intact() { found } else { none }
}

// Makes a change as one step for Undo.
pub fn change(make_change: fn(edit Merge)) {
  var next = copy @current
  make_change(edit next)
  if next == @current { return }

  @history.record(@current)
  @saved.set(next)
}

pub fn undo() {
  var shown = copy @current
  if @history.undo(edit shown) { @saved.set(shown) }
}

pub fn redo() {
  var shown = copy @current
  if @history.redo(edit shown) { @saved.set(shown) }
}

pub fn choose(id: Int, choice: Choice) {
  effects = @current.effects_of(id, choice)
  change(it => it.choose(id, choice))
  announce(effects)
}

pub fn settle_rest(side: Side) {
  before = copy @current
  change(it => it.settle_rest(side))
  announce(before.effects_in(@current, before.open_entries(side)))
}

// The sections that a choice affects may be far off the screen, so it says which they are.
fn announce(effects: Effects) {
  if not effects.brings.is_empty() { toasts.show("{title_list(effects.brings)} came along.") }
  if not effects.strands.is_empty() {
    toasts.show("That strands {title_list(effects.strands)}.", kind: :warning)
  }
}

pub fn supply(id: Int) { change(it => it.supply(id)) }
