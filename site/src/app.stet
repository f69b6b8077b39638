import site
import widgets/dialog
import widgets/toasts
import widgets/tooltips
import ./controls { WinterControls }
import ./exhibit
import ./field_notes { FieldNotes }
import ./focus
import ./guide_tools { GuideTools }
import ./keys
import ./ledger { Ledger }
import ./lessons { LessonHeading }
import ./library
import ./stage { Stage }
import ./stop_bar { StopBar }
import ./surface { CanvasLettering, Lettering }
import ./timeline { Timeline }
import ./trace_card { TraceCard }

with Lettering = CanvasLettering {}

// A half-entered herd is no secret, so it may outlast its tab.
const config = site.Config { keep_visitors_drafts: true }

// However a lesson is left, its herd and rates have just been saved, or may be dropped.
claim before exhibit.close_lesson() { lessons.may_leave returned true }

claim before exhibit.open_lesson(chosen, _) {
  lessons.may_leave returned true
    or any library.store_with_inherited_stops(_, _) returned saved { saved == chosen }
}

view Page() {
  <main class="exhibit light" on.keydown={keys.press(event)}>
    <header class="masthead">
      <h1>"A Herd Through Time"</h1>
      if exhibit.lesson is some(lesson) {
        <LessonHeading lesson={lesson}/>
      } else {
        <p>"One hard winter leaves a notch that a bison herd carries for years."</p>
      }
    </header>
    <Stage/>
    <Timeline/>
    if exhibit.lesson is not none { <StopBar/> }
    <aside class="story">
      <WinterControls/>
      <Ledger/>
      <div class="notes" tabindex="-1">
        if focus.traced is some(traced) { <TraceCard traced={traced}/> } else { <FieldNotes/> }
      </div>
      <GuideTools/>
    </aside>
    <dialog.ConfirmDialog/>
    <toasts.ToastList/>
    <tooltips.Tooltips/>
  </main>
}
