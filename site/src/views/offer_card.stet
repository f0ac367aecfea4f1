// A topic cut or a plan, with all that it would take.
import ../rules/agenda { Offer }
import ../rules/day { clock_text }
import ../spotlight
import ../words { and_list }
import ../workshop
import ./cut_button { CutButton }

// Longer lists than these are folded, so that one card can't fill the screen.
const most_sections = 5
const most_ideas = 12

pub view OfferCard(offer: Offer, title: Str, button_label: Str, exercises_left: Int? = none) {
  var is_unfolded = false
  var has_pointer = false
  var has_focus = false
  live ids = offer.cut.ids()
  live (rows, ideas) = (offer.cut.rows, offer.lost_ideas())
  live ending = offer.cut.ending_text(workshop.review.timetable.end())
  live listed = if @is_unfolded { @rows.size } else { min(@rows.size, most_sections) }

  // As tasks, the marks follow a cut that changes, and go when its card does.
  task mark_for_pointer {
    run while @has_pointer
    restart on @ids

    await spotlight.keep_marked(@ids)
  }

  task mark_for_focus {
    run while @has_focus
    restart on @ids

    await spotlight.keep_marked(@ids)
  }

  // A finger can't hover, so a tap gives the card the focus.
  <li
    class="offer"
    tabindex="-1"
    on.pointerenter={@has_pointer = true}
    on.pointerleave={@has_pointer = false}
    on.focusin={@has_focus = true}
    on.focusout={@has_focus = false}
  >
    <header>
      <h3>{title}</h3>
      <p class="figures">
        "{@rows.size.with_noun("section", "sections")}, {offer.cut.minutes()} min, {@ending}"
      </p>
      <CutButton cut={offer.cut} label={button_label}/>
    </header>
    <p class="losses">
      {loss_text(@ideas, @is_unfolded)}
      if exercises_left is some(count) { " {count.with_noun("exercise stays", "exercises stay")}." }
    </p>
    <ol>
      for row in @rows[..@listed] key row.entry.id {
        <li><time>{clock_text(row.start)}</time>" "<span>{row.entry.section.title}</span></li>
      }
    </ol>
    if @rows.size > most_sections {
      <FoldButton is_unfolded={edit @is_unfolded} all="{@rows.size} sections"/>
    } else if @ideas.size > most_ideas {
      <FoldButton is_unfolded={edit @is_unfolded} all="{@ideas.size} ideas"/>
    }
  </li>
}

fn loss_text(ideas: [Text], is_unfolded: Bool) -> Text {
  if ideas.is_empty() { return "Loses no idea." }
  if is_unfolded or ideas.size <= most_ideas { return "Loses {and_list(ideas)}." }
  "Loses {ideas[..most_ideas].join(", ")} and {ideas.size - most_ideas} more."
}

pub view FoldButton(edit is_unfolded: Bool, all: Str) {
  <button class="link fold" aria-expanded={@is_unfolded} on.click={@is_unfolded = not @is_unfolded}>
    if @is_unfolded { "Show fewer" } else { "Show all {all}" }
  </button>
}
