// A dialog for changing one section, as when the instructors agree to shorten it.
import icons { Icon }
import widgets/combobox { MultiSelect, Option }
import widgets/dialog
import ../rules/pair { Entry }
import ../rules/section { Minutes, key_of, names_in, single_spaced, tidy_name }
import ../workshop

// The section that's being edited, as it was when the dialog opened.
var editing: Entry? = none

pub fn open(id: Int) { @editing = workshop.current.entry(id) }

pub view EditButton(entry: Entry) {
  <button
    class="small ghost icon edit-section"
    aria-label="Edit {workshop.current.whose(entry)} {entry.section.title}"
    data-tip="Edit"
    on.click={open(entry.id)}
  >
    <Icon name={icons.pencil}/>
  </button>
}

pub view SectionDialog() {
  if @editing is some(entry) { <SectionForm key={entry.id} entry={entry}/> }
}

view SectionForm(entry: Entry) {
  var draft = copy entry.section
  var minutes: Int? = entry.section.minutes
  var needs = entry.section.needs_as_typed()
  var provides = entry.section.provides_as_typed()
  var mistake = ""
  live is_shared = workshop.current.is_shared(entry.id)
  live heading = if @is_shared {
    "Edit both versions"
  } else {
    "Edit {workshop.current.name(entry.side)}’s section"
  }

  fn save() {
    (title, notes) = (single_spaced(@draft.title), single_spaced(@draft.notes))
    if title.is_empty() { return refuse("Give the section a title.") }
    length = Minutes.of(@minutes else 0) else return refuse("Give it from 1 to 1440 minutes.")
    if workshop.current.entry(entry.id)?.section != entry.section {
      return refuse("This section has changed in another tab. Cancel, and look at it again.")
    }

    var rewritten = copy @draft
    (rewritten.title, rewritten.notes, rewritten.minutes) = (title, notes, length)
    rewritten.set_needs(@needs)
    rewritten.set_provides(@provides)
    workshop.change(it => it.rewrite(entry.id, rewritten))
    @editing = none
  }

  fn refuse(message: Str) { @mistake = message }

  <dialog.AlertDialog aria-label={@heading} on.close={@editing = none}>
    <form on.submit={save()}>
      <h2>{@heading}</h2>
      <div class="fields">
        <label>"Title" <input value={edit @draft.title}/></label>
        <label>"Minutes" <input inputmode="numeric" value={edit @minutes}/></label>
      </div>
      <NamesField id="needs" label="Needs" names={edit @needs}/>
      <NamesField id="provides" label="Teaches or makes" names={edit @provides}/>
      <label>"Notes" <textarea value={edit @draft.notes}></textarea></label>
      <label><input type="checkbox" checked={edit @draft.is_exercise}/> "An exercise"</label>
      <label>
        <input type="checkbox" checked={edit @draft.is_essential}/>
        "Essential, so never suggested as a cut"
      </label>
      if not @mistake.is_empty() { <p class="alert danger" role="alert">{@mistake}</p> }
      <footer>
        <button type="button" on.click={@editing = none}>"Cancel"</button>
        <button class="primary">"Save"</button>
      </footer>
    </form>
  </dialog.AlertDialog>
}

// It offers the names that are already in use, so that both instructors name an idea alike.
view NamesField(id: HtmlName, label: Str, edit names: List<Text>) {
  var search = ""
  live sought = key_of(tidy_name(@search))
  live matches =
    workshop.current.names().filter(name => key_of(name).contains(@sought) and not @names.has(name))

  <div class="names-field">
    <label for={id}>{label}</label>
    <MultiSelect
      id={id}
      allows_custom={true}
      chosen={options_of(@names)}
      options={suggestions_for(@search, @matches)}
      on.search={@search = value}
      on.change={@names = names_in(value.map(option => option.value).join(","))}
    >
      view row(option) {
        if @matches.has(option.value) {
          {option.value}
        } else if @search.is_blank() {
          <span class="muted">"Type a name, or choose one"</span>
        } else {
          "Add “{@search.trim()}”"
        }
      }
    </MultiSelect>
  </div>
}

fn options_of(names: [Text]) -> List<Option> {
  names.map(name => Option { value: name, label: name })
}

// Enter takes MultiSelect's first option, so that's the text itself. Its comma keeps it from being
// left out as a name that's already chosen. The other labels are quoted, or a typed name would be
// swapped for one that differs only in capitals.
fn suggestions_for(typed: Str, names: [Text]) -> List<Option> {
  if names.is_empty() { return [] }

  [Option { value: "{typed},", label: typed }]
    + names.map(name => Option { value: name, label: "“{name}”" })
}
