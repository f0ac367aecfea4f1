// The section that the pointer or the focus is on, which lights up wherever it's drawn.
import ./workshop

pub var pointed: Int? = none

// The sections that would come along with it.
pub live companions: List<Int> = companions_of(@pointed)

pub fn point_at(id: Int?) { @pointed = id }

// The sections of each cut that has the pointer or the focus. Those may be on two different cuts,
// and then the one that was reached last is marked.
var previews: List<List<Int>> = []

pub live marked: List<Int> = @previews.last() else []

// Marks the sections until the task that calls this is stopped.
pub fn keep_marked(take ids: List<Int>) {
  @previews.push(ids)
  on_exit(() => {
    _ = @previews.remove(@previews.find(ids) else panic("these were marked"))
  })

  await until false
}

fn companions_of(id: Int?) -> List<Int> {
  entry = workshop.current.entry(id else return []) else return []
  if workshop.current.is_chosen(entry.id) { return [] }
  workshop.current.effects_of(entry.id, :only(entry.side)).brings.map(brought => brought.id)
}
