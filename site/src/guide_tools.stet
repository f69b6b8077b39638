// The buttons at the foot of the page, and the dialogs that they open.
import icons { Icon }
import ./clock
import ./editor { Editor }
import ./exhibit
import ./focus
import ./history { Plan }

type Tool = editor

pub view GuideTools() {
  var open: Tool? = none

  fn gather(plan: Plan) {
    @open = none
    exhibit.set_plan(plan)
    focus.let_go()
    clock.begin_again()
  }

  <footer class="guide-tools">
    <button class="ghost small" on.click={@open = :editor}>
      <Icon name={icons.pencil}/>"Edit herd"
    </button>
  </footer>
  match @open {
    some(:editor) => <Editor
      current={exhibit.history.plan}
      on.save={gather(value)}
      on.close={@open = none}
    />
    none => {}
  }
}
