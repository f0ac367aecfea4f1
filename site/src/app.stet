import icons { Icon }
import widgets/toasts
import widgets/tooltips
import ./views/checklist { Checklist, Verdict }
import ./views/compare { Compare }
import ./views/loom { Loom }
import ./workshop

view Page() {
  <div class="page">
    <header class="top-bar">
      <p class="wordmark">"Two Instructors, " <em>"One Lesson"</em></p>
      <button
        class="ghost icon"
        aria-label="Undo"
        data-tip="Undo"
        disabled={not workshop.can_undo}
        on.click={workshop.undo()}
      >
        <Icon name={icons.undo_2}/>
      </button>
      <button
        class="ghost icon"
        aria-label="Redo"
        data-tip="Redo"
        disabled={not workshop.can_redo}
        on.click={workshop.redo()}
      >
        <Icon name={icons.redo_2}/>
      </button>
      <Verdict/>
    </header>
    <main>
      <h1>{workshop.current.title()}</h1>
      <Loom/>
      <div class="with-aside">
        <div><Compare/></div>
        <aside><section class="sheet"><Checklist/></section></aside>
      </div>
    </main>
    <toasts.ToastList/>
    <tooltips.Tooltips/>
  </div>
}
