// The buttons at the foot of the page, and the dialogs that they open.
import icons { Icon }
import widgets/dialog
import ./about { About }
import ./clock
import ./editor { Editor }
import ./exhibit
import ./focus
import ./history { Plan }
import ./lesson_list { LessonList }
import ./year_table { YearTable }

type Tool = editor | lessons | years | about

pub view GuideTools() {
  var open: Tool? = none

  // Entries that are typed in a lesson stay apart from the guide's own, and from other lessons'.
  live draft_name = if exhibit.visit_id is some(id) { "lesson {id}" } else { "herd" }

  fn gather(plan: Plan) {
    @open = none
    exhibit.set_plan(plan)
    focus.let_go()
    clock.begin_again()
  }

  <footer class="guide-tools">
    <button class="ghost small" on.click={@open = :editor}>
      <Icon name={icons.pencil}/>"Edit herd"
    </button>
    <button class="ghost small" on.click={@open = :lessons}>
      <Icon name={icons.book_open}/>"Lessons"
    </button>
    <button class="ghost small" on.click={@open = :years}>
      <Icon name={icons.list_ordered}/>"All years"
    </button>
    <button class="ghost small" on.click={@open = :about}>
      <Icon name={icons.info}/>"How it works"
    </button>
  </footer>
  match @open {
    some(:editor) => <Editor
      key={@draft_name}
      draft_name={@draft_name}
      current={exhibit.history.plan}
      on.save={gather(value)}
      on.close={@open = none}
    />
    some(:lessons) => <Reading title="Your lessons" on.close={@open = none}>
      <LessonList on.open={@open = none}/>
    </Reading>
    some(:years) => <Reading title="The herd, year by year" on.close={@open = none}>
      <YearTable/>
    </Reading>
    some(:about) => <Reading title="How the herd works" on.close={@open = none}><About/></Reading>
    none => {}
  }
}

view Reading(title: Str, on.close, children: view()) {
  <dialog.Dialog class="reading" aria-label={title} on.close={on.close()}>
    <header>
      <h2>{title}</h2>
      <button class="ghost icon" aria-label="Close" on.click={on.close()}>
        <Icon name={icons.x}/>
      </button>
    </header>
    children()
  </dialog.Dialog>
}
