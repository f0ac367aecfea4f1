import icons { Icon }
import ../rules/day { length_text }
import ../rules/merge { Effects }
import ../rules/pair { Entry, Pair }
import ../spotlight
import ../words { title_list }
import ../workshop
import ./names { Names }
import ./section_form { EditButton }

// One instructor's section, with what choosing it would do.
pub view Card(entry: Entry, row: Pair) {
  live is_chosen = workshop.current.is_chosen(entry.id)
  live is_only_choice = @is_chosen and (row.is_shared() or workshop.current.choice_in(row) != :both)

  <article
    class="take side-{entry.side.name}"
    class.side-shared={row.is_shared()}
    class.chosen={@is_chosen}
    class.passed-over={not @is_chosen and not row.is_open()}
    class.called-for={spotlight.companions.has(entry.id)}
    on.pointerenter={spotlight.point_at(entry.id)}
    on.pointerleave={spotlight.point_at(none)}
    on.focusin={spotlight.point_at(entry.id)}
    on.focusout={spotlight.point_at(none)}
  >
    <header>
      <h3>{entry.section.title}</h3>
      if entry.section.is_exercise {
        <span class="kind"><Icon name={icons.keyboard}/>"Exercise"</span>
      }
      if row.is_shared() {
        <span class="kind"><Icon name={icons.equal}/>"Same in both"</span>
      }
      <span class="minutes">"{entry.section.minutes} min"</span>
    </header>
    if not entry.section.notes.is_empty() { <p class="notes">{entry.section.notes}</p> }
    <Names shown={entry.section} rival={row.on(entry.side.other())?.section}/>
    if not @is_only_choice {
      <Consequences effects={workshop.current.effects_of(entry.id, :only(entry.side))}/>
    }
    if @is_chosen { <Dependents entry={entry}/> }
    <footer>
      <UseButton entry={entry} is_chosen={@is_chosen} is_only_choice={@is_only_choice}/>
      if row.is_shared() { <LeaveOutButton entry={entry} is_chosen={@is_chosen}/> }
      <EditButton entry={entry}/>
    </footer>
  </article>
}

view UseButton(entry: Entry, is_chosen: Bool, is_only_choice: Bool) {
  live whose = workshop.current.whose(entry)

  <button
    class="small use"
    aria-label="Use {@whose} {entry.section.title}"
    aria-pressed={is_chosen}
    on.click={if not is_only_choice { workshop.choose(entry.id, :only(entry.side)) }}
  >
    if is_only_choice {
      <Icon name={icons.check}/>
      "In the lesson"
    } else if is_chosen {
      "Use only this"
    } else if workshop.current.is_shared(entry.id) {
      "Put it back"
    } else {
      "Use {@whose}"
    }
  </button>
}

view LeaveOutButton(entry: Entry, is_chosen: Bool) {
  <button
    class="small ghost"
    aria-label="Leave out {entry.section.title}"
    aria-pressed={not is_chosen}
    on.click={workshop.choose(entry.id, :neither)}
  >
    if is_chosen { "Leave out" } else { "Left out" }
  </button>
}

view Consequences(effects: Effects) {
  live minutes = effects.brings.sum(entry => entry.section.minutes)

  if not effects.brings.is_empty() {
    <div class="brings">
      <strong><Icon name={icons.link}/>"Brings along {length_text(@minutes)}"</strong>
      <ul>
        for entry in effects.brings {
          <li class="side-{entry.side.name}">{entry.section.title}</li>
        }
      </ul>
    </div>
  }
  if not effects.strands.is_empty() {
    <p class="strands">
      <Icon name={icons.triangle_alert}/>
      "Using only this would strand {title_list(effects.strands)}."
    </p>
  }
}

view Dependents(entry: Entry) {
  live dependents = workshop.current.dependents(entry.id)

  if not @dependents.is_empty() {
    <p class="dependents">"Needed for {title_list(@dependents)}."</p>
  }
}
