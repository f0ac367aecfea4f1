// The cuts that take several sections at once.
import ../rules/agenda
import ../rules/day { clock_text }
import ../rules/plans
import ../workshop
import ./offer_card { FoldButton, OfferCard }

const most_topics = 6

pub view TopicCuts() {
  var is_unfolded = false
  live offers = agenda.topic_cuts(workshop.current)
  live listed = if @is_unfolded { @offers.size } else { min(@offers.size, most_topics) }

  <section id="topic-cuts" class="sheet" tabindex="-1">
    <h2>"Topic cuts"</h2>
    if not workshop.review.gaps.is_empty() {
      <p class="hint">"Mend the unmet needs first. Until then, no topic cut is offered."</p>
    } else if @offers.is_empty() {
      <p class="hint">
        "There are none. Each would take just one section, an essential one, or the whole lesson."
      </p>
    } else {
      <p class="hint">"Each takes a section with all that rests on it."</p>
      <ul>
        for offer in @offers[..@listed] key offer.cut.first().entry.id {
          (title, start) = (offer.cut.first().entry.section.title, offer.cut.first().start)
          <OfferCard
            offer={offer}
            title={title}
            button_label="Cut the topic {title} at {clock_text(start)}"
          />
        }
      </ul>
      if @offers.size > most_topics {
        <FoldButton is_unfolded={edit @is_unfolded} all="{@offers.size} topic cuts"/>
      }
    }
  </section>
}

pub view FitTheDay() {
  <section id="plans" class="sheet" tabindex="-1">
    <h2>"Fit the day"</h2>
    if workshop.review.gaps.is_empty() {
      <PlanList/>
    } else {
      <p>"Mend the unmet needs first. Until then, no plan is offered."</p>
    }
  </section>
}

view PlanList() {
  live found = agenda.plans_to_fit(workshop.current)
  live is_sure = plans.tries_everything(workshop.review.lesson)
  live no_plan = if @is_sure { "There’s no plan" } else { "No plan was found" }

  if @found.is_empty() {
    <p>"{@no_plan} that fits the day. You can shorten sections or lengthen the day."</p>
  } else {
    <ul>
      for plan in @found key plan.aims[0] {
        names = plan.aims.map(aim => aim.label).join(" · ")
        <OfferCard
          offer={plan.offer}
          title={names}
          button_label="Cut to fit: {names}"
          exercises_left={plan.exercises_left}
        />
      }
    </ul>
    if not @found.any(plan => plan.aims.has(:practice)) {
      <p>"{@no_plan} that keeps the practice."</p>
    }
  }
  if not @is_sure {
    <p>
      "More than {plans.most_to_try} sections aren’t essential, so the page hasn’t tried everything."
    </p>
  }
}
