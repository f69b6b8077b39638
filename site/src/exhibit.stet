// The herd that's on show, and the winters that visitors have sent it.
import page
import storage
import ./history { History, Plan, Winter, Winters }
import ./layout { columns_for }
import ./lesson { Lesson }
import ./library
import ./presets { Preset }
import ./reruns { Reruns }
import ./setup { Setup }
import ./visit { Source, Visit }

// The guide's herd is kept for good, and a visitor's winters until their tab is closed. Both are
// left alone while a lesson is open.
live saved_plan = storage.slot("plan", Preset.settled.plan())
live saved_winters = storage.slot("winters", Winters {}, area: :session)
live saved_visit = storage.slot<Visit?>("visit", none, area: :session)

// The open lesson, if there is one. The three below are parts of it.
pub live visit =
  @saved_visit.value.map(open => open.caught_up_with(library.shelf.find(open.lesson.name)))

pub live visit_id = @visit?.id
pub live source = @visit?.source
pub live lesson = @visit?.lesson

pub live shown = @visit?.shown else Setup { plan: @saved_plan.value, winters: @saved_winters.value }

// This is what Start over goes back to.
pub live start = @lesson?.setup else Setup { plan: @saved_plan.value, winters: Winters {} }
pub live is_as_started = @shown.matches(@start)
pub live is_changed = @lesson is not none and not @is_as_started
pub live has_unsaved_plan = @lesson is some(open) and @shown.plan != open.setup.plan

// A changed lesson's captions may be untrue, so its stops are put away.
pub live unchanged_lesson = if @is_changed { none } else { @lesson }

pub live winters = @shown.winters
pub live history = History(@shown.plan, @winters)
pub live reruns = Reruns(@history)
pub live columns = columns_for(@history)

// If the kept lesson is deleted, the tab has to have stored it as it last was.
task store_visit {
  restart on @visit

  if @visit != @saved_visit.value { @saved_visit.set(@visit) }
}

pub fn open_lesson(chosen: Lesson, source: Source) {
  @saved_visit.set(Visit { id: page.uuid(), source, lesson: chosen, shown: chosen.setup })
}

pub fn close_lesson() { @saved_visit.set(none) }

pub fn set_plan(plan: Plan) {
  open = @visit else return @saved_plan.set(plan)
  @saved_visit.set(Visit { ..open, shown: Setup { ..open.shown, plan } })
}

fn set_winters(chosen: Winters) {
  open = @visit else return @saved_winters.set(chosen)
  @saved_visit.set(Visit { ..open, shown: Setup { ..open.shown, winters: chosen } })
}

pub fn add_winter(winter: Winter) { set_winters(@winters.plus(winter)) }

pub fn remove_winter(winter: Winter) { set_winters(@winters.without(winter)) }

pub fn show(setup: Setup) {
  if setup.plan != @shown.plan { set_plan(setup.plan) }
  set_winters(setup.winters)
}
