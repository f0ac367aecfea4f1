part of merge

proof fn same_ids_same_entries(after: Merge, before: Merge, ones: [Entry], others: [Entry]) {
  require after.has_versions_of(before)
  require (every entry in ones { after.holds(entry) })
    and every entry in others { before.holds(entry) }
  require ones.map(entry => entry.id) == others.map(entry => entry.id)
  claim ones == others
}

proof fn filtering_by_id(entries: [Entry], order: [Int], ids: [Int]) {
  require entries.map(entry => entry.id) == order
  claim entries.filter(entry => not ids.has(entry.id)).map(entry => entry.id)
    == order.filter(id => not ids.has(id))

  if entries.size > 0 {
    filtering_by_id(entries[..entries.size - 1], order[..order.size - 1], ids)
  }
}
