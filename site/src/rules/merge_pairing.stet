// Pairing and unpairing sections by hand.
part of merge

pub fn Merge.singles(self, side: Side) -> List<Entry> { singles_in(@pairs, side) }

// Says that two singles from opposite sides are takes on the same thing.
pub fn Merge.pair_by_hand(edit self, id: Int, other_id: Int) {
  entry = @entry(id) else return
  partner = @singles(entry.side.other()).first_where(single => single.id == other_id) else return
  if not @singles(entry.side).has(entry) { return }

  @note_by_hand(Link.of(entry, partner))
  var next = @comparison()
  next.pair_up(entry, partner)
  @adopt(next)
}

// Says that the two sections of a pair aren't related after all.
pub fn Merge.unpair_by_hand(edit self, id: Int) {
  entry = @entry(id) else return
  if @pair_with(id)?.on(entry.side.other()) is some(partner) {
    @note_by_hand(Link.of(entry, partner))
  }

  var next = @comparison()
  next.unpair(entry)
  @adopt(next)
}

fn Merge.links_by_hand(self) -> List<Link> { @by_hand else handiwork.guess_links(@pairs) }

fn Merge.note_by_hand(edit self, link: Link) {
  var links = @links_by_hand()
  links.push_unique(link)
  @by_hand = links
}
