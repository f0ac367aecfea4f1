// Changes to the versions themselves. Each is made on a `Comparison`, which `adopt` then takes in,
// so that the lesson is never out of step with the pairs.
part of merge

// Replaces one side's version. Exact copies are paired first. Short of that, what was paired or
// unpaired by hand stands, and any other new or changed section is paired afresh. Where neither a
// section nor its partner has changed, what was chosen stands.
pub fn Merge.revise(edit self, side: Side, revised: Version) {
  claim are_copies_paired(@pairs)

  heading = Heading { title: revised.title, instructor: revised.instructor }
  if side == :left { @left = heading } else { @right = heading }

  var next = @comparison()
  changed = next.replace_side(side, revised.sections)
  next.pair_copies()
  deeds = handiwork.deeds_of(@links_by_hand(), @pairs).filter(deed => deed.stands_in(next.pairs))
  next.pair_afresh(changed, side, deeds)
  @by_hand = deeds.map(deed => deed.link)
  @adopt(next)
}

// Changes one section, and leaves what was chosen alone. A shared one changes in both versions.
pub fn Merge.rewrite(edit self, id: Int, rewritten: Section) {
  if @pair_with(id) is none { return }

  var next = @comparison()
  next.rewrite(id, rewritten)
  @adopt(next)
}

fn Merge.comparison(self) -> Comparison { Comparison(@pairs, @next_id) }

// Takes in changed pairs. Open ones go out of the lesson, and shared ones come in.
fn Merge.adopt(edit self, changed: Comparison) {
  claim every row: Pair { @pairs.has(row) == changed.pairs.has(row) }

  pairs = outline(changed.pairs, @lead)

  // A chosen section that has become a shared one keeps its place, under the id that stands for it.
  var order = List<Int>()
  for id in @order {
    row = pairs.first_where(listed => listed.has(id)) else continue
    if not row.is_open() { order.push_unique(row.lesson_id(id)) }
  }

  @pairs = pairs
  @next_id = changed.next_id
  @order = order
  unasked = @pairs.filter(row => row.is_shared() and not row.is_settled)
  for row in unasked { @place(row.first().id) }
}
