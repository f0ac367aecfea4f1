// Explains each gap in the lesson, and what would close it.
import ./merge { Merge }
import ./pair { Entry }

pub type Remedy =
  // The lesson provides it, but too late.
  | reorder
  // These sections would provide it, and they haven't been settled yet.
  | settle(List<Entry>)
  // These would too, but at least one of them was left out.
  | bring_back(List<Entry>)
  // Nothing in either version can provide it in time.
  | rewrite

pub table Cause | phrase: Str {
  too_late      | "comes too late"
  still_open    | "is still to be chosen"
  left_out      | "was left out"
  missing       | "neither version provides in time"
}

pub type Snag { pub entry: Entry, need_key: Text, pub cause: Cause, pub remedy: Remedy }

// What the section lacks, in each way that it lists it.
pub fn Snag.need(self) -> List<Text> { @entry.section.some_needs_as_typed([@need_key]) }

pub fn snags(merge: Merge) -> List<Snag> {
  claim result.map(snag => (snag.entry.id, snag.need_key)) == merge.unmet_needs()

  merge.unmet_needs().map(((id, name)) => {
    entry = merge.entry(id) else panic("only an entry can lack something")
    remedy = remedy_for(merge, id, name)
    cause = if remedy == :rewrite { Cause.missing } else { cause_of(merge, entry, name) }
    Snag { entry, need_key: name, cause, remedy }
  })
}

// A remedy meets all of a section's needs at once, so it doesn't say what's wrong with this one.
fn cause_of(merge: Merge, entry: Entry, name: Text) -> Cause {
  providers = merge.pairs
    .flat_map(row => row.options())
    .filter(other => other != entry and other.section.provides.has(name))
  if providers.any(other => merge.is_chosen(other.id)) { return :too_late }
  if providers.any(other => merge.is_open(other.id)) { :still_open } else { :left_out }
}

fn remedy_for(merge: Merge, id: Int, name: Text) -> Remedy {
  var after = copy merge
  after.supply(id)
  if after.unmet_needs().has((id, name)) { return :rewrite }

  brought = merge.effects_in(after, []).brings
  if brought.is_empty() { return :reorder }
  is_pending = brought.all(entry => merge.is_open(entry.id))
  if is_pending { :settle(brought) } else { :bring_back(brought) }
}
