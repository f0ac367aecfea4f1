// The topic cuts and the plans as they're listed.
part of agenda

// A cut that may lose ideas, as a topic cut or a plan may.
pub type Offer { pub cut: Cut, lost_keys: List<Text> }

// The ideas are named as they were typed in the sections that go.
pub fn Offer.lost_ideas(self) -> List<Text> {
  as_typed(@lost_keys, @cut.rows.flat_map(row => row.entry.section.provides_as_typed()))
}

spec fn teaches(merge: Merge, name: Text) -> Bool {
  any taught in sections_of(merge.lesson()) { taught.provides.has(name) }
}

// Whether its cut does what it says, lists no section twice, and loses just the ideas shown.
spec fn Offer.is_true_of(self, merge: Merge) -> Bool {
  after = merge.without(@cut.ids())
  @cut.does_what_it_says(merge)
    and @cut.entries().all_distinct(entry => entry.id)
    and every name: Text {
      @lost_keys.has(name)
        == (not is_file(name) and teaches(merge, name) and not teaches(after, name))
    }
}

// The harms: an essential section goes, or one that stays can't be followed.
spec fn Offer.is_harmless_to(self, merge: Merge) -> Bool {
  (every entry in @cut.entries() { not entry.section.is_essential })
    and is_in_teaching_order(sections_of(merge.without(@cut.ids()).lesson()))
}

pub fn topic_cuts(merge: Merge) -> List<Offer> {
  spec found = topics.topic_cuts(sections_of(merge.lesson()))
  claim result.size == if merge.review().gaps.is_empty() { found.size } else { 0 }
  claim every at, offer in result {
    offer.cut.entries() == found[at].map(position => merge.lesson()[position])
  }

  claim every offer in result { offer.is_true_of(merge) and offer.is_harmless_to(merge) }

  if not merge.review().gaps.is_empty() { return [] }
  lesson = merge.lesson()
  var offers = List<Offer>()
  for positions in topics.topic_cuts(sections_of(lesson)) {
    offers.push(offer_of(merge, lesson, positions))
  }

  offers
}

// A plan has both aims if they come out the same.
pub data Plan { aims: List<Aim>, offer: Offer, exercises_left: Int }

pub fn plans_to_fit(merge: Merge) -> List<Plan> {
  spec is_due = merge.review().gaps.is_empty() and merge.review().timetable.end() > merge.day.end
  claim if not is_due { result.is_empty() }
  claim if is_due {
    lists(result, plans.find(sections_of(merge.lesson()), merge.day), merge.lesson())
  }

  claim every plan in result { plan.keeps_its_word(merge) }

  checked = merge.review()
  if not checked.gaps.is_empty() or checked.spare_minutes() >= 0 { return [] }

  lesson = merge.lesson()
  found = plans.find(sections_of(lesson), merge.day)
  if found.topics is some(taken) and found.practice == found.topics {
    return [plan_of(merge, lesson, taken, [:topics, :practice])]
  }

  var listed = List<Plan>()
  if found.topics is some(taken) { listed.push(plan_of(merge, lesson, taken, [:topics])) }
  if found.practice is some(taken) { listed.push(plan_of(merge, lesson, taken, [:practice])) }
  listed
}

// Whether each plan that was found is listed once, under its own name or both.
spec fn lists(listed: [Plan], found: plans.Plans, lesson: [Entry]) -> Bool {
  (found.topics != found.practice or listed.size <= 1) and every aim: Aim {
    listed.count(plan => plan.aims.has(aim)) == (if found.keeping(aim) is none { 0 } else { 1 })
      and every plan in listed {
        if plan.aims.has(aim) and found.keeping(aim) is some(taken) {
          every at, entry in lesson { plan.offer.cut.entries().has(entry) == taken.has(at) }
        }
      }
  }
}

spec fn Plan.keeps_its_word(self, merge: Merge) -> Bool {
  left = sections_of(merge.without(@offer.cut.ids()).lesson())
  @offer.is_true_of(merge)
    and @offer.is_harmless_to(merge)
    and @offer.cut.ends_at <= merge.day.end
    and not left.is_empty()
    and @exercises_left == left.count(kept => kept.is_exercise)
    and if @aims.has(:practice) { not wastes_an_exercise(merge.lesson(), @offer.cut.entries()) }
}

// The harm: an exercise goes, though the sections that stay would have prepared learners for it.
spec fn wastes_an_exercise(lesson: [Entry], gone: [Entry]) -> Bool {
  any at, entry in lesson {
    gone.has(entry) and entry.section.is_exercise and every name in entry.section.needs {
      any earlier in 0..at {
        not gone.has(lesson[earlier]) and lesson[earlier].section.provides.has(name)
      }
    }
  }
}

fn plan_of(merge: Merge, lesson: [Entry], positions: [Int], take aims: List<Aim>) -> Plan {
  proved require lesson == merge.lesson() and is_in_teaching_order(sections_of(lesson))
  proved require plans.is_plan(sections_of(lesson), positions, merge.day, :topics)
  proved require if aims.has(:practice) {
    plans.is_plan(sections_of(lesson), positions, merge.day, :practice)
  }

  claim result.aims == aims and result.keeps_its_word(merge)
  claim every at, entry in lesson { result.offer.cut.entries().has(entry) == positions.has(at) }

  left = cuts.without(sections_of(lesson), positions)
  offer = offer_of(merge, lesson, positions)
  proof cutting_does_what_it_says(merge, lesson, positions, offer.cut)
  proof cuts.same_pace(sections_of(lesson), positions, lesson.size, merge.day)
  prove every at, entry in lesson { offer.cut.entries().has(entry) == positions.has(at) }
  prove if aims.has(:practice) { not wastes_an_exercise(lesson, offer.cut.entries()) } by {
    no_exercise_is_wasted(lesson, sections_of(lesson), positions, offer.cut.entries())
  }

  Plan { aims, offer, exercises_left: left.count(kept => kept.is_exercise) }
}

fn offer_of(merge: Merge, lesson: [Entry], positions: [Int]) -> Offer {
  proved require lesson == merge.lesson() and is_in_teaching_order(sections_of(lesson))
  proved require topics.may_go(sections_of(lesson), positions)
  claim result.cut == cut_of(merge, lesson, positions)
  claim result.is_true_of(merge) and result.is_harmless_to(merge)

  cut = cut_of(merge, lesson, positions)
  proof cutting_does_what_it_says(merge, lesson, positions, cut)
  proof topics.what_is_still_taught(sections_of(lesson), positions)
  proof topics.the_rest_can_be_taught(sections_of(lesson), positions, lesson.size)
  prove cut.entries().all_distinct(entry => entry.id)
  Offer { cut, lost_keys: topics.lost_ideas(sections_of(lesson), positions) }
}
