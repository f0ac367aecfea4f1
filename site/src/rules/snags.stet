// Explains each gap in the lesson, and what would close it.
import ./merge { Merge }
import ./pair { Entry }

pub type Remedy =
  // The lesson provides it, but too late.
  | reorder
  // These sections would provide it, and they haven't been settled yet.
  | settle(List<Entry>)
  // These would too, but at least one of them was left out.
  | bring_back(List<Entry>)
  // Nothing in either version can provide it in time.
  | rewrite

pub table Cause | phrase: Str {
  too_late      | "comes too late"
  still_open    | "is still to be chosen"
  left_out      | "was left out"
  missing       | "neither version provides in time"
}

pub data Snag { entry: Entry, name: Text, cause: Cause, remedy: Remedy }

pub fn snags(merge: Merge) -> List<Snag> {
  claim result.map(snag => (snag.entry.id, snag.name)) == merge.unmet_needs()

  merge.unmet_needs().map(((id, name)) => {
    entry = merge.entry(id) else panic("only an entry can lack something")
    remedy = remedy_for(merge, id, name)
    cause = match remedy {
      :reorder => Cause.too_late
      :settle(_) => Cause.still_open
      :bring_back(_) => Cause.left_out
      :rewrite => Cause.missing
    }

    Snag { entry, name, cause, remedy }
  })
}

fn remedy_for(merge: Merge, id: Int, name: Text) -> Remedy {
  var after = copy merge
  after.supply(id)
  if after.unmet_needs().has((id, name)) { return :rewrite }

  brought = merge.effects_in(after, []).brings
  if brought.is_empty() { return :reorder }
  is_pending = brought.all(entry => merge.is_open(entry.id))
  if is_pending { :settle(brought) } else { :bring_back(brought) }
}
