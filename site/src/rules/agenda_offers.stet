// The topic cuts as they're listed.
part of agenda

// A cut of several sections at once, with what it would cost the learners.
pub data Offer { cut: Cut, minutes: Int, lost_ideas: List<Text> }

spec fn teaches(merge: Merge, name: Text) -> Bool {
  any entry in merge.lesson() { entry.section.provides.has(name) }
}

// Whether taking the offer does just what it shows.
spec fn Offer.is_true_of(self, merge: Merge) -> Bool {
  @cut.does_what_it_says(merge)
    and @cut.entries.all_distinct(entry => entry.id)
    and @minutes == @cut.entries.sum(entry => entry.section.minutes)
    and every name: Text {
      @lost_ideas.has(name)
        == (not is_file(name)
          and teaches(merge, name)
          and not teaches(merge.without(@cut.ids()), name))
    }
}

// The harms: an essential section goes, or one that stays can't be followed.
spec fn Offer.is_harmless_to(self, merge: Merge) -> Bool {
  (every entry in @cut.entries { not entry.section.is_essential })
    and is_in_teaching_order(sections_of(merge.without(@cut.ids()).lesson()))
}

pub fn topic_cuts(merge: Merge) -> List<Offer> {
  spec found = topics.topic_cuts(sections_of(merge.lesson()))
  claim result.size == if merge.review().gaps.is_empty() { found.size } else { 0 }
  claim every at, offer in result {
    offer.cut.entries == found[at].map(position => merge.lesson()[position])
  }

  claim every offer in result { offer.is_true_of(merge) and offer.is_harmless_to(merge) }

  if not merge.review().gaps.is_empty() { return [] }
  lesson = merge.lesson()
  topics.topic_cuts(sections_of(lesson)).map(positions => offer_of(merge, lesson, positions))
}

fn offer_of(merge: Merge, lesson: [Entry], positions: [Int]) -> Offer {
  proved require lesson == merge.lesson() and is_in_teaching_order(sections_of(lesson))
  proved require topics.may_go(sections_of(lesson), positions)
  claim result.cut == cut_of(merge, lesson, positions)
  claim result.is_true_of(merge) and result.is_harmless_to(merge)

  cut = cut_of(merge, lesson, positions)
  minutes = cut.entries.sum(entry => entry.section.minutes)
  Offer { cut, minutes, lost_ideas: topics.lost_ideas(sections_of(lesson), positions) }
}
