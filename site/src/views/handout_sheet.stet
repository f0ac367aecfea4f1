// The merged lesson as a sheet to print and teach from.
import browser
import icons { Icon }
import ../rules/agenda { Item }
import ../rules/day { clock_text }
import ../rules/handout
import ../words { and_list, file_stem }
import ../workshop
import ./names { Names }
import ./running_order { Totals }

pub view HandoutSheet() {
  live is_ready = workshop.review.is_ready()
  live spares = agenda.safe_cuts(workshop.current).flat_map(cut => cut.ids())
  live skips = agenda.skips_when_late(workshop.current)

  <div class="actions">
    <button class="primary" on.click={Window.print()}><Icon name={icons.printer}/>"Print"</button>
    <button disabled={workshop.items.is_empty()} on.click={download()}>
      <Icon name={icons.download}/>"Download Markdown"
    </button>
  </div>
  <article class="handout">
    <header>
      <div>
        <h2>{workshop.current.title()}</h2>
        <p>"With {workshop.current.name(:left)} and {workshop.current.name(:right)}"</p>
      </div>
      <span class="stamp" class.ready={@is_ready}>
        if @is_ready { "Ready" } else { "Draft" }
      </span>
    </header>
    <ol>
      for item in workshop.items { <Lines item={item} is_spare={@spares.has(item.id)}/> }
    </ol>
    <Totals/>
    <section class="if-late">
      <h3><Icon name={icons.scissors}/>"If you’re running late"</h3>
      if @skips.is_empty() {
        <p>"Nothing can be skipped safely."</p>
      } else {
        <p>"Skip any of these, in any combination:"</p>
        <ul>
          for at, cut in @skips key at { <li>"{cut.label()} ({cut.minutes()} min)"</li> }
        </ul>
      }
    </section>
  </article>
}

view Lines(item: Item, is_spare: Bool) {
  live shown = item.entry.section

  if item.slot.pause is some(pause) {
    <li class="pause">
      <span class="clock">{clock_text(pause.start)}</span>
      <span>{pause.kind.label}</span>
      <span class="minutes">"{pause.minutes} min"</span>
    </li>
  }
  <li class="side-{item.entry.side.name}" class.side-shared={item.is_shared}>
    <span class="clock">{clock_text(item.slot.start)}</span>
    <div>
      <h3>
        <span>{@shown.title}</span>
        <small>
          {item.source} if @shown.is_exercise { " · exercise" }
        </small>
        if is_spare {
          <small class="spare"><Icon name={icons.scissors}/>"safe to cut"</small>
        }
      </h3>
      if not @shown.notes.is_empty() { <p>{@shown.notes}</p> }
      <Names shown={@shown}/>
      if item.has_unmet_needs() {
        <p class="unmet">"Not yet provided: {and_list(item.unmet_needs())}."</p>
      }
    </div>
    <span class="minutes">"{item.slot.minutes} min"</span>
  </li>
}

fn download() {
  Files.download(
    File([handout.markdown(workshop.current)], "{file_stem(workshop.current.title())}.md")
  )
}
