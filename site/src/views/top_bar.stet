// The bar that stays in view, with Undo, the files and the verdict.
import browser
import icons { Icon }
import json
import uploads
import widgets/dialog
import widgets/menus
import widgets/toasts
import ../drafts
import ../example/example
import ../navigation { Stage }
import ../rules/merge { Merge }
import ../words { file_stem }
import ../workshop
import ./checklist { Verdict }

pub view TopBar() {
  <header class="top-bar">
    <p class="wordmark">"Two Instructors, " <em>"One Lesson"</em></p>
    <button
      class="ghost icon"
      aria-label="Undo"
      data-tip="Undo"
      disabled={not workshop.can_undo}
      on.click={workshop.undo()}
    >
      <Icon name={icons.undo_2}/>
    </button>
    <button
      class="ghost icon"
      aria-label="Redo"
      data-tip="Redo"
      disabled={not workshop.can_redo}
      on.click={workshop.redo()}
    >
      <Icon name={icons.redo_2}/>
    </button>
    <FileActions/>
    <Verdict/>
  </header>
}

view FileActions() {
  <menus.Popover class="ghost" popup_label="File">
    view label() { "File" }
    <div class="file-actions">
      <button class="ghost" on.click={replace_all(example.blank(), :versions)}>
        <Icon name={icons.file_plus}/>"Start with your own lesson"
      </button>
      <button class="ghost" on.click={save_merge()}>
        <Icon name={icons.save}/>"Save this merge to a file"
      </button>
      <uploads.FileButton
        class="ghost"
        accept=".json"
        multiple={false}
        on.files={if value.first() is some(file) { open_merge(file) }}
      >
        <Icon name={icons.folder_open}/>"Open a saved merge"
      </uploads.FileButton>
      <button class="ghost" on.click={replace_all(example.start(), :compare)}>
        <Icon name={icons.rotate_ccw}/>"Start the example again"
      </button>
    </div>
  </menus.Popover>
}

fn save_merge() {
  menus.close_popover()
  Files.download(
    File([json.encode(workshop.current)], "{file_stem(workshop.current.title())}.merge.json")
  )
}

action open_merge(file: File) {
  skip if running

  text = await Files.read_text(file) else ""
  opened = workshop.read_merge(text)
    else return toasts.show("That isn’t a saved merge. Open Markdown under Versions.", kind: :error)
  replace_all(opened, :compare)
}

// It asks first, unless there's no work to lose.
pub action replace_all(next: Merge, stage: Stage) {
  skip if running

  menus.close_popover()
  if drafts.exist() or workshop.current != example.start() {
    detail = "Both versions and all of your choices will be replaced."
    if not await dialog.confirm("Replace this merge?", detail: detail, accept: "Replace") { return }
  }

  drafts.clear()
  workshop.change(it => it = copy next)
  navigation.go_to(stage)
}
