// The section that the pointer or the focus is on, which lights up wherever it's drawn.
import ./workshop

pub var pointed: Int? = none

// The sections that would come along with it.
pub live companions: List<Int> = companions_of(@pointed)

pub fn point_at(id: Int?) { @pointed = id }

fn companions_of(id: Int?) -> List<Int> {
  entry = workshop.current.entry(id else return []) else return []
  if workshop.current.is_chosen(entry.id) { return [] }
  workshop.current.effects_of(entry.id, :only(entry.side)).brings.map(brought => brought.id)
}
