// The hours of the day and its breaks.
import widgets/dialog
import ../rules/day { Day, Lunch, clock_text, read_clock }
import ../rules/section { Minutes }
import ../workshop

pub view DaySettings() {
  var is_editing = false
  live hours = workshop.current.day

  <section class="sheet">
    <h2>"The day"</h2>
    <p class="summary">
      "{clock_text(@hours.start)} to {clock_text(@hours.end)}. "
      "A break of {@hours.break_minutes} min comes before a stretch would pass {@hours.longest_stretch} min. "
      if @hours.lunch is some(lunch) {
        "Lunch takes {lunch.minutes} min, around {clock_text(lunch.around)}."
      }
    </p>
    <button class="small" on.click={@is_editing = true}>"Change the day"</button>
    if @is_editing {
      <DayForm before={@hours} on.close={@is_editing = false}/>
    }
  </section>
}

type Mistake { message: Text }

view DayForm(before: Day, on.close) {
  var opened_on = before
  var start = clock_text(before.start)
  var end = clock_text(before.end)
  var stretch: Int? = before.longest_stretch
  var break_minutes: Int? = before.break_minutes
  var has_lunch = before.lunch is not none
  var lunch_time = clock_text((before.lunch else Lunch {}).around)
  var lunch_minutes: Int? = (before.lunch else Lunch {}).minutes
  var mistake = ""

  fn entered_day() -> Day {
    if workshop.current.day != @opened_on {
      fail Mistake { message: "The day has changed in another tab. Cancel, and look at it again." }
    }

    (from, to) = (time_in(@start, "start"), time_in(@end, "end"))
    if to <= from {
      fail Mistake { message: "The day has to end after it starts." }
    }

    var lunch: Lunch? = none
    if @has_lunch {
      around = time_in(@lunch_time, "lunch")
      if not (from < around < to) {
        fail Mistake { message: "Put lunch within the day, or turn it off." }
      }

      lunch = Lunch { around, minutes: minutes_in(@lunch_minutes, "Lunch") }
    }

    Day {
      start: from,
      end: to,
      longest_stretch: minutes_in(@stretch, "A stretch"),
      break_minutes: minutes_in(@break_minutes, "A break"),
      lunch,
    }
  }

  fn save() {
    entered = entered_day() catch e {
      @mistake = e.message
      return
    }

    workshop.change(it => it.day = entered)
    on.close()
  }

  <dialog.Dialog aria-label="The day" on.close={on.close()}>
    <form on.submit={save()}>
      <h2>"The day"</h2>
      <div class="fields">
        <label>"Starts at" <input type="time" value={edit @start}/></label>
        <label>"Ends by" <input type="time" value={edit @end}/></label>
        <label>"Longest stretch (min)" <input inputmode="numeric" value={edit @stretch}/></label>
        <label>"Each break (min)" <input inputmode="numeric" value={edit @break_minutes}/></label>
      </div>
      <label>
        <input type="checkbox" role="switch" checked={edit @has_lunch}/> "Stop for lunch"
      </label>
      if @has_lunch {
        <div class="fields">
          <label>"Lunch around" <input type="time" value={edit @lunch_time}/></label>
          <label>"Lunch (min)" <input inputmode="numeric" value={edit @lunch_minutes}/></label>
        </div>
      }
      if not @mistake.is_empty() { <p class="alert danger" role="alert">{@mistake}</p> }
      <footer>
        <button type="button" on.click={on.close()}>"Cancel"</button>
        <button class="primary">"Save"</button>
      </footer>
    </form>
  </dialog.Dialog>
}

fn time_in(text: Str, what: Str) -> day.TimeOfDay {
  read_clock(text) else fail Mistake { message: "Give the {what} a time." }
}

fn minutes_in(number: Int?, what: Str) -> Minutes {
  Minutes.of(number else 0)
    else fail Mistake { message: "{what} has to be from 1 to 1440 minutes." }
}
