import icons { Icon }
import widgets/dialog
import widgets/tabs
import widgets/toasts
import widgets/tooltips
import ./drafts
import ./navigation { Stage }
import ./views/checklist { Checklist, Verdict }
import ./views/compare { Compare }
import ./views/day_settings { DaySettings }
import ./views/handout_sheet { HandoutSheet }
import ./views/loom { Loom }
import ./views/running_order { LessonSoFar, RunningOrder }
import ./views/safe_cuts { SafeCuts }
import ./views/section_form { SectionDialog }
import ./views/versions { Versions }
import ./workshop

view Page() {
  <div class="page">
    <header class="top-bar">
      <p class="wordmark">"Two Instructors, " <em>"One Lesson"</em></p>
      <button
        class="ghost icon"
        aria-label="Undo"
        data-tip="Undo"
        disabled={not workshop.can_undo}
        on.click={workshop.undo()}
      >
        <Icon name={icons.undo_2}/>
      </button>
      <button
        class="ghost icon"
        aria-label="Redo"
        data-tip="Redo"
        disabled={not workshop.can_redo}
        on.click={workshop.redo()}
      >
        <Icon name={icons.redo_2}/>
      </button>
      <Verdict/>
    </header>
    <main>
      <h1>{workshop.current.title()}</h1>
      <Loom/>
      <tabs.Tabs
        id="stages"
        aria-label="Stages"
        items={Stage.all}
        selected={navigation.stage}
        on.select={navigation.go_to(value)}
      >
        view label(stage) { <StageLabel stage={stage}/> }
      </tabs.Tabs>
      <tabs.Panel id="stages"><CurrentStage/></tabs.Panel>
    </main>
    <SectionDialog/>
    <dialog.ConfirmDialog/>
    <toasts.ToastList/>
    <tooltips.Tooltips/>
  </div>
}

view StageLabel(stage: Stage) {
  {stage.label}
  if stage == :versions and drafts.exist() { <span class="badge warning">"not applied"</span> }
}

view CurrentStage() {
  match navigation.stage {
    :versions => <Versions/>
    :compare => <div class="with-aside">
      <div><Compare/></div>
      <aside class="follows"><Checklist/><LessonSoFar/></aside>
    </div>
    :handout => <HandoutSheet/>
    :timetable => <div class="with-aside">
      <RunningOrder/>
      <aside><Checklist/><SafeCuts/><DaySettings/></aside>
    </div>
  }
}
