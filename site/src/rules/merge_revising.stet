// Changes to the versions themselves, and to how they're paired.
part of merge

// Replaces one side's version. A section that keeps its title keeps its partner, and if nothing
// else about it has changed, what was chosen stands.
pub fn Merge.revise(edit self, side: Side, revised: Version) {
  heading = Heading { title: revised.title, instructor: revised.instructor }
  if side == :left { @left = heading } else { @right = heading }

  var unmatched = @entries(side), added = List<Entry>()
  for position, listed in revised.sections {
    if unmatched.find_where(entry => entry.section.title == listed.title) is some(at) {
      @replace_entry(Entry { ..unmatched.remove(at), position, section: listed })
    } else {
      added.push(Entry { id: @next_id, side, position, section: listed })
      @next_id += 1
    }
  }

  for gone in unmatched { @detach(gone.id) }
  @pair_up(added, side.other())
  @reconcile()
}

// Changes one section, and leaves what was chosen alone. A shared one changes in both versions.
pub fn Merge.rewrite(edit self, id: Int, rewritten: Section) {
  edit row = @pairs.first_where(listed => listed.has(id)) else return
  is_shared = row.is_shared()
  for entry in row.entries() {
    if is_shared or entry.id == id { row.put(Entry { ..entry, section: copy rewritten }) }
  }

  @reconcile()
}

fn Merge.replace_entry(edit self, entry: Entry) {
  before = @entry(entry.id) else return
  edit row = @pairs.first_where(listed => listed.has(entry.id)) else return
  row.put(entry)
  if not before.section.is_same_as(entry.section) { row.is_settled = false }
}

// Takes an entry out of its pair, and leaves any partner by itself, to be settled again.
fn Merge.detach(edit self, id: Int) {
  at = @pairs.find_where(row => row.has(id)) else return
  for entry in @pairs.remove(at).entries() {
    if entry.id != id { @pairs.push(Pair.of(entry)) }
  }
}

// Gives each new entry a pair, with a related single from the other side if there is one.
fn Merge.pair_up(edit self, added: [Entry], other_side: Side) {
  singles = @singles(other_side)
  matches = pairing.related(sections_of(added), sections_of(singles))
  for at, entry in added {
    partner = matches.first_where(found => found.0 == at).map(found => singles[found.1])
    if partner is some(taken) { @detach(taken.id) }
    @pairs.push(Pair.of(entry, partner: partner))
  }
}

pub fn Merge.singles(self, side: Side) -> List<Entry> {
  @pairs.filter(row => row.is_single()).filter_map(row => row.on(side))
}

// After the pairs have changed, this takes open ones out of the lesson and puts shared ones in.
fn Merge.reconcile(edit self) {
  @pairs = outline(@pairs, @lead)

  // A chosen section that has become a shared one keeps its place, under the id that stands for it.
  var order = List<Int>()
  for id in @order {
    row = @pair_with(id) else continue
    if not row.is_open() {
      order.push_unique(if row.is_shared() { row.first().id } else { id })
    }
  }

  @order = order
  unasked = @pairs.filter(row => row.is_shared() and not row.is_settled)
  for row in unasked { @place(row.first().id) }
}

// Says that two singles from opposite sides are takes on the same thing.
pub fn Merge.join(edit self, id: Int, other_id: Int) {
  entry = @entry(id) else return
  partner = @singles(entry.side.other()).first_where(single => single.id == other_id) else return
  if not @singles(entry.side).has(entry) { return }

  @detach(id)
  @detach(other_id)
  @pairs.push(Pair.of(entry, partner: partner))
  @reconcile()
}

// Says that the two sections of a pair aren't related after all.
pub fn Merge.split(edit self, id: Int) {
  entry = @entry(id) else return
  @detach(id)
  @pairs.push(Pair.of(entry))
  @reconcile()
}
