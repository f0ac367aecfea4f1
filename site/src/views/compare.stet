// The two versions side by side, a pair to each row.
import icons { Icon }
import widgets/menus
import ../rules/pair { Choice, Entry, Pair, Side }
import ../workshop
import ./card { Card }

pub view Compare() {
  <div class="sides">
    for side in Side.all { <SideHeading side={side}/> }
  </div>
  <ol class="pairs" tabindex="-1" aria-label="Pairs of sections">
    for row in workshop.current.pairs key row.first().id { <Row row={row}/> }
  </ol>
}

view SideHeading(side: Side) {
  live name = workshop.current.name(side)

  <div class="side-heading side-{side.name}">
    <h2>{@name}</h2>
    <button
      class="small ghost"
      disabled={workshop.review.open_differences == 0}
      on.click={workshop.settle_rest(side)}
    >
      "Settle the rest {@name}’s way"
    </button>
  </div>
}

view Row(row: Pair) {
  <li
    id="pair-{row.first().id}"
    class="pair"
    class.open={row.is_open()}
    class.shared={row.is_shared()}
    tabindex="-1"
  >
    if row.is_shared() {
      <Card entry={row.first()} row={row}/>
    } else {
      <Half row={row} side={:left}/>
      <Between row={row}/>
      <Half row={row} side={:right}/>
    }
  </li>
}

view Half(row: Pair, side: Side) {
  if row.on(side) is some(entry) {
    <Card entry={entry} row={row}/>
  } else {
    <div class="absent">
      <p>"{workshop.current.name(side)} has nothing like this."</p>
      <div class="row">
        <ChoiceButton row={row} choice={:neither} label="Leave out {row.first().section.title}">
          if workshop.current.choice_in(row) == :neither { "Left out" } else { "Leave it out" }
        </ChoiceButton>
        <PairWith entry={row.first()}/>
      </div>
    </div>
  }
}

view Between(row: Pair) {
  live first = row.first()

  <div class="between">
    <span class="knot" role="img" aria-label={if row.is_open() { "To settle" } else { "Settled" }}>
      if row.is_open() { "or" } else { <Icon name={icons.check}/> }
    </span>
    if not row.is_single() {
      <ChoiceButton row={row} choice={:both} label="Both takes on {@first.section.title}">
        "Both"
      </ChoiceButton>
      <ChoiceButton row={row} choice={:neither} label="Neither take on {@first.section.title}">
        "Neither"
      </ChoiceButton>
      <button
        class="small ghost"
        aria-label="Unpair {@first.section.title}"
        data-tip="These aren’t takes on the same thing"
        on.click={workshop.change(it => it.unpair_by_hand(@first.id))}
      >
        "Unpair"
      </button>
    }
  </div>
}

view ChoiceButton(row: Pair, choice: Choice, label: Str, children: view()) {
  <button
    class="small choice"
    aria-label={label}
    aria-pressed={workshop.current.choice_in(row) == choice}
    on.click={workshop.choose(row.first().id, choice)}
  >
    children()
  </button>
}

view PairWith(entry: Entry) {
  live singles = workshop.current.singles(entry.side.other())

  if not @singles.is_empty() {
    <menus.Menu class="small ghost" aria-label="Pair {entry.section.title} with">
      view label() { "Pair with…" }
      for other in @singles {
        <menus.MenuItem on.click={workshop.change(it => it.pair_by_hand(entry.id, other.id))}>
          {other.section.title}
        </menus.MenuItem>
      }
    </menus.Menu>
  }
}
