// Each instructor's version as Markdown, to edit, paste, open or download.
import browser
import icons { Icon }
import uploads
import extra/code_view { CodeField, Mark }
import widgets/dialog
import widgets/toasts
import ../drafts
import ../rules/needs
import ../rules/pair { Side }
import ../rules/version { Problem, Version }
import ../words { and_list, file_stem }
import ../workshop

pub view Versions() {
  <p class="guide">
    "Begin each section with a heading such as " <code>"## Loops (30 min)"</code> ", and add "
    <code>", exercise"</code> " or " <code>", essential"</code> " after the minutes if it’s one. "
    "Below it, list what it " <code>"needs:"</code> ", " <code>"teaches:"</code> " and "
    <code>"makes:"</code> ", with commas, and begin a note with " <code>">"</code> ". "
    "Both instructors have to call an idea by the same name."
  </p>
  <div class="editors">
    for side in Side.all {
      <Editor side={side} applied={drafts.applied(side)}/>
    }
  </div>
}

view Editor(side: Side, applied: Text) {
  var text = drafts.get(side) else applied
  live latest = drafts.get(side) else applied
  live name = workshop.current.name(side)
  live problems = problems_in(@text)
  live is_changed = @text != applied

  // Undo, the File menu and another tab can all change the text from outside.
  task follow_latest {
    restart on @latest

    @text = @latest
  }

  fn keep_draft() { drafts.keep(side, @text) }

  action apply() {
    skip if running

    if drafts.is_stale(side) {
      detail = "This version has changed since you began typing, and those changes will be lost."
      if not await dialog.confirm(
        "Apply over newer changes?",
        detail: detail,
        accept: "Apply anyway",
      ) {
        return
      }
    }

    revised = version.read(@text) catch _ { return }
    @text = revised.text()
    drafts.discard(side)
    workshop.change(it => it.revise(side, revised))
    toasts.show("{revised.instructor}’s version is in.", kind: :success)
  }

  action open(file: File) {
    skip if running

    contents =
      await Files.read_text(file) else return toasts.show("That file isn’t text.", kind: :error)
    if @is_changed and not await dialog.confirm("Replace what you’ve typed?", accept: "Replace") {
      return
    }

    drafts.discard(side)
    @text = contents
    keep_draft()
    apply()
  }

  <uploads.DropZone
    class="sheet editor side-{side.name}"
    on.files={if value.first() is some(file) { open(file) }}
  >
    <header>
      <h2>{@name}</h2>
      <uploads.FileButton
        class="small ghost"
        aria-label="Open a file as {@name}’s version"
        accept=".md,.txt"
        multiple={false}
        on.files={if value.first() is some(file) { open(file) }}
      >
        <Icon name={icons.folder_open}/>"Open"
      </uploads.FileButton>
      <button
        class="small ghost"
        aria-label="Download {@name}’s version"
        on.click={Files.download(File([@text], "{file_stem(@name)}.md"))}
      >
        <Icon name={icons.download}/>"Download"
      </button>
    </header>
    <CodeField
      aria-label="{@name}’s version"
      language="markdown"
      value={edit @text}
      marks={marks_for(@problems, @text)}
      on.input={keep_draft()}
    />
    <Findings text={@text} problems={@problems}/>
    <footer class="row">
      <button
        class="primary"
        aria-label="Apply {@name}’s changes"
        disabled={not @is_changed or not @problems.is_empty()}
        on.click={apply()}
      >
        "Apply"
      </button>
      <button
        aria-label="Discard {@name}’s changes"
        disabled={not @is_changed}
        on.click={drafts.discard(side)}
      >
        "Discard"
      </button>
      if @is_changed {
        <small class="muted">"Not applied yet. Sections that change are settled again."</small>
      }
    </footer>
  </uploads.DropZone>
}

// Lines that can't be read, or else the needs that this version doesn't meet by itself.
view Findings(text: Str, problems: [Problem]) {
  <ul class="findings" aria-live="polite">
    for problem in problems.first_items(5) key problem.line {
      <li class="danger">"Line {problem.line}: {problem.message}"</li>
    }
    if problems.size > 5 { <li class="danger">"And {problems.size - 5} more."</li> }
    for at, warning in warnings_in(text) key at { <li class="warning">{warning}</li> }
  </ul>
}

fn problems_in(text: Str) -> List<Problem> {
  _ = version.read(text) catch unreadable { return unreadable.problems }
  []
}

fn warnings_in(text: Str) -> List<Text> {
  sections = (version.read(text) catch _ { return [] }).sections
  needs.gaps(sections).map(gap => {
    (title, need) = (sections[gap.position].title, and_list(gap.need_in(sections)))
    "“{title}” needs {need}, which nothing before it here provides."
  })
}

fn marks_for(problems: [Problem], text: Str) -> List<Mark> {
  lines = text.lines()
  problems.filter_map(problem => Mark {
    line: problem.line,
    start: 0,
    end: (try lines.get(problem.line - 1)).size,
  })
}
