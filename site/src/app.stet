import widgets/dialog
import widgets/shortcuts
import widgets/tabs
import widgets/toasts
import widgets/tooltips
import ./drafts
import ./example/example
import ./navigation { Stage }
import ./views/checklist { Checklist }
import ./views/compare { Compare }
import ./views/day_settings { DaySettings }
import ./views/handout_sheet { HandoutSheet }
import ./views/ideas { Ideas }
import ./views/loom { Loom }
import ./views/offers { FitTheDay, TopicCuts }
import ./views/running_order { LessonSoFar, RunningOrder }
import ./views/safe_cuts { SafeCuts }
import ./views/section_form { SectionDialog }
import ./views/top_bar { TopBar }
import ./views/versions { Versions }
import ./workshop

type Command = undo | redo

const commands: List<shortcuts.Command<Command>> = [
  shortcuts.Command { id: Command.undo, label: "Undo", keys: "mod+z" },
  shortcuts.Command { id: Command.redo, label: "Redo", keys: "mod+shift+z" },
]

view Page() {
  var listener = shortcuts.Listener()

  <div
    class="page"
    on.keydown={match @listener.press(event, commands) else return {
      :undo => workshop.undo()
      :redo => workshop.redo()
    }}
  >
    <TopBar/>
    <main>
      <Intro/>
      <Loom/>
      <tabs.Tabs
        id="stages"
        aria-label="Stages"
        items={Stage.all}
        selected={navigation.stage}
        on.select={navigation.go_to(value)}
      >
        view label(stage) { <StageLabel stage={stage}/> }
      </tabs.Tabs>
      <tabs.Panel id="stages"><CurrentStage/></tabs.Panel>
    </main>
    <SectionDialog/>
    <dialog.ConfirmDialog/>
    <toasts.ToastList/>
    <tooltips.Tooltips/>
  </div>
}

view Intro() {
  <header class="intro">
    <h1>{workshop.current.title()}</h1>
    if workshop.current.title() == example.maya.title {
      <p>
        "Two instructors adapted this example. Settle their differences below, or "
        <button class="link" on.click={top_bar.replace_all(example.blank(), :versions)}>
          "merge your own lesson"
        </button>
        "."
      </p>
    }
  </header>
  if workshop.is_unreadable {
    <p class="alert warning" role="alert">
      "The merge that was saved here can’t be read, so this is the example."
    </p>
  }
}

view StageLabel(stage: Stage) {
  {stage.label}
  if stage == :versions and drafts.exist() { <span class="badge warning">"not applied"</span> }
}

view CurrentStage() {
  match navigation.stage {
    :versions => <Versions/>
    :compare => <div class="with-aside">
      <div><Compare/></div>
      <aside class="follows"><Checklist/><LessonSoFar/></aside>
    </div>
    :timetable => <div class="with-aside">
      <RunningOrder/>
      <aside class="follows">
        <Checklist/>
        if workshop.review.spare_minutes() < 0 { <FitTheDay/> }
        <DaySettings/>
        <SafeCuts/>
        <TopicCuts/>
      </aside>
    </div>
    :ideas => <Ideas/>
    :handout => <HandoutSheet/>
  }
}
