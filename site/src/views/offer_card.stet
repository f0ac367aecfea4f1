// A topic cut or a plan, with all that it would take.
import icons { Icon }
import ../rules/agenda { Offer }
import ../rules/day { clock_text }
import ../spotlight
import ../words { and_list }
import ../workshop
import ./safe_cuts { make_cut }

// Longer lists than these are folded, so that one card can't fill the screen.
const most_sections = 5
const most_ideas = 12

pub view OfferCard(offer: Offer, title: Str, button_label: Str, exercises_left: Int? = none) {
  var is_unfolded = false
  var has_pointer = false
  var has_focus = false
  live ids = offer.cut.ids()
  live (entries, ideas) = (offer.cut.entries, offer.lost_ideas())
  live ending = offer.cut.ending_text(workshop.review.timetable.end())
  live listed = if @is_unfolded { @entries.size } else { min(@entries.size, most_sections) }

  // As tasks, the marks follow a cut that changes, and go when its card does.
  task mark_for_pointer {
    run while @has_pointer
    restart on @ids

    await spotlight.keep_marked(@ids)
  }

  task mark_for_focus {
    run while @has_focus
    restart on @ids

    await spotlight.keep_marked(@ids)
  }

  // A finger can't hover, so a tap gives the card the focus.
  <li
    class="offer"
    tabindex="-1"
    on.pointerenter={@has_pointer = true}
    on.pointerleave={@has_pointer = false}
    on.focusin={@has_focus = true}
    on.focusout={@has_focus = false}
  >
    <header>
      <h3>{title}</h3>
      <p class="figures">
        "{@entries.size.with_noun("section", "sections")}, {offer.minutes} min, {@ending}"
      </p>
      <button class="small" aria-label={button_label} on.click={make_cut(offer.cut)}>
        <Icon name={icons.scissors}/>
        "Cut"
      </button>
    </header>
    <p class="losses">
      {loss_text(@ideas, @is_unfolded)}
      if exercises_left is some(count) { " {count.with_noun("exercise stays", "exercises stay")}." }
    </p>
    <ol>
      for at, entry in @entries[..@listed] {
        <li>
          <time>{clock_text(offer.cut.starts[at])}</time>" "<span>{entry.section.title}</span>
        </li>
      }
    </ol>
    if @entries.size > most_sections {
      <FoldButton is_unfolded={edit @is_unfolded} all="{@entries.size} sections"/>
    } else if @ideas.size > most_ideas {
      <FoldButton is_unfolded={edit @is_unfolded} all="{@ideas.size} ideas"/>
    }
  </li>
}

fn loss_text(ideas: [Text], is_unfolded: Bool) -> Text {
  if ideas.is_empty() { return "Loses no idea." }
  if is_unfolded or ideas.size <= most_ideas { return "Loses {and_list(ideas)}." }
  "Loses {ideas[..most_ideas].join(", ")} and {ideas.size - most_ideas} more."
}

pub view FoldButton(edit is_unfolded: Bool, all: Str) {
  <button class="link fold" aria-expanded={@is_unfolded} on.click={@is_unfolded = not @is_unfolded}>
    if @is_unfolded { "Show fewer" } else { "Show all {all}" }
  </button>
}
