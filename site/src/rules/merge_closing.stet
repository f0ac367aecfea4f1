// The rule for a closing section, such as a wrap-up, which is one that both versions end with.
//
// - It joins the lesson at the end, or beside its partner if that's there already.
// - Each step that arranges the lesson sends it to the end first, so only sections that rest on it
//   come after it. That's any choice that keeps a section, a gap's remedy, or following an order.
// - Once any section has been dragged, the order is the instructors' own. A closing section still
//   joins at the end, but isn't sent back there until they follow a version's order again.
part of merge

// The last section of each version, if the two are one section: they're paired, or have one title.
fn Merge.closing_ids(self) -> List<Int> {
  left = @pairs.max_by(row => row.left?.position else -1)?.left else return []
  right = @pairs.max_by(row => row.right?.position else -1)?.right else return []
  ids: List<Int> = [left.id, right.id]
  if @pairs.any(row => row.has(left.id) and row.has(right.id)) { return ids }

  // One that's shared with some other section stands for that too, which isn't last.
  ids.filter(id => left.section.title == right.section.title and not @is_shared(id))
}

// Whether this entry of `row` closes both versions, and has no partner in the lesson to go beside.
fn Merge.joins_at_the_end(self, id: Int, row: Pair) -> Bool {
  @closing_ids().has(id) and not @order.any(chosen => row.has(chosen))
}

// Moves the closing sections to the end, and keeps the others in their order, unless something has
// been dragged. It pays no heed to needs, so `arrange` has to come next.
fn Merge.put_closing_last(edit self) {
  claim identical(self, Merge { ..old self, order: @order })
  claim every id: Int { @order.has(id) == (old @order).has(id) }

  if @was_dragged { return }
  closing = @closing_ids()
  @order.sort_by(id => closing.has(id))
}

fn Merge.stop_putting_closing_last(edit self) { @was_dragged = true }

fn Merge.resume_putting_closing_last(edit self) {
  @was_dragged = false
  @put_closing_last()
}
