// The three days drawn to one scale, with ribbons from each version into the merged lesson.
import icons { Icon }
import ../navigation
import ../rules/day { clock_text, length_text }
import ../rules/weave { Block, Lane, Ribbon, Thread, Weave }
import ../spotlight
import ../workshop

// The edges of the lanes, in pixels from the top. These go with the heights in loom.css.
const left_edge = 46
const merged_top = 94
const merged_bottom = 146
const right_edge = 194
const height = 240

pub view Loom() {
  live woven = Weave(workshop.current)
  live hours = workshop.current.day
  live day_length = @hours.end - @hours.start

  <figure class="loom" aria-label="Both versions and the merged lesson, on one clock">
    <div class="labels">
      <Label class="side-left" name={workshop.current.name(:left)} lane={@woven.left}/>
      <Label class="together" name="Together" lane={@woven.merged}/>
      <Label class="side-right" name={workshop.current.name(:right)} lane={@woven.right}/>
    </div>
    <div class="cloth">
      for time in @woven.hours(@hours) {
        <div
          class="hour-room"
          style.left="{share(time - @hours.start, @woven.span)}%"
          style.width="{share(@woven.hour_step(), @woven.span)}%"
        >
          <span class="hour">{clock_text(time)}</span>
        </div>
      }
      if @woven.span > @day_length {
        <div class="overtime" style.left="{share(@day_length, @woven.span)}%"></div>
      }
      <svg viewBox="0 0 {@woven.span} {height}" preserveAspectRatio="none" aria-hidden="true">
        for thread in @woven.threads key thread.left.entry.id { <ThreadPath thread={thread}/> }
        for ribbon in @woven.ribbons key ribbon.source.entry.id { <RibbonPath ribbon={ribbon}/> }
      </svg>
      <Strip class="lane left" lane={@woven.left} span={@woven.span}/>
      <Strip class="lane merged" lane={@woven.merged} span={@woven.span}/>
      <Strip class="lane right" lane={@woven.right} span={@woven.span}/>
    </div>
    <figcaption>
      <span class="key ribbon-key">"chosen"</span>
      <span class="key thread-key">"related, still to settle"</span>
      <span class="key shared-key side-shared">"same in both"</span>
      <span class="key stranded-key">"needs something first"</span>
    </figcaption>
  </figure>
}

fn share(minutes: Int, span: Int) -> F64 { 100.0 * F64(minutes) / F64(span) }

view Label(name: Str, lane: Lane, ...p) {
  <p ...><strong>{name}</strong> <small>{length_text(lane.length)}</small></p>
}

view Strip(lane: Lane, span: Int, ...div) {
  <div ...>
    for block in lane.blocks key block.entry.id { <Tile block={block} span={span}/> }
    for at, pause in lane.pauses key at {
      <span
        class="pause"
        style.left="{share(pause.start, span)}%"
        style.width="{share(pause.minutes, span)}%"
      >
        <Icon name={if pause.kind == :lunch { icons.utensils } else { icons.coffee }}/>
      </span>
    }
  </div>
}

// The tiles are left out of the Tab order, since the lists below reach the same sections.
view Tile(block: Block, span: Int) {
  live entry = block.entry
  live is_shared = workshop.current.is_shared(@entry.id)
  live id = workshop.current.pair_with(@entry.id)?.lesson_id(@entry.id) else @entry.id
  live is_chosen = workshop.current.is_chosen(@id)
  live description = "{@entry.section.title}, {@entry.section.minutes} min"

  <button
    class="plain tile side-{@entry.side.name}"
    class.side-shared={@is_shared}
    class.chosen={@is_chosen}
    class.passed-over={not @is_chosen and not workshop.current.is_open(@id)}
    class.stranded={workshop.items.any(item => item.id == @id and item.has_unmet_needs())}
    class.pointed={spotlight.pointed == @id}
    class.marked={spotlight.marked.has(@id)}
    class.called-for={spotlight.companions.has(@id)}
    style.left="{share(block.from, span)}%"
    style.width="{share(block.to - block.from, span)}%"
    tabindex="-1"
    aria-label={@description}
    data-tip={@description}
    on.pointerenter={spotlight.point_at(@id)}
    on.pointerleave={spotlight.point_at(none)}
    on.click={navigation.show_pair(@id)}
  >
    <span>{@entry.section.title}</span>
  </button>
}

view RibbonPath(ribbon: Ribbon) {
  live (source, target) = (ribbon.source, ribbon.target)
  live (from_y, to_y) = if @source.entry.side == :left {
    (left_edge, merged_top)
  } else {
    (right_edge, merged_bottom)
  }

  live middle = (@from_y + @to_y) / 2

  <path
    class="ribbon side-{@source.entry.side.name}"
    class.side-shared={ribbon.is_shared}
    class.pointed={spotlight.pointed == @target.entry.id}
    d="M{@source.from} {@from_y} C{@source.from} {@middle} {@target.from} {@middle} {@target.from} {@to_y} H{@target.to} C{@target.to} {@middle} {@source.to} {@middle} {@source.to} {@from_y} Z"
  />
}

view ThreadPath(thread: Thread) {
  live (top, bottom) = (center(thread.left), center(thread.right))
  live middle = height / 2

  <path
    class="thread"
    class.pointed={
      spotlight.pointed == thread.left.entry.id or spotlight.pointed == thread.right.entry.id
    }
    d="M{@top} {left_edge} C{@top} {@middle} {@bottom} {@middle} {@bottom} {right_edge}"
  />
}

fn center(block: Block) -> F64 { F64(block.from + block.to) / 2.0 }
