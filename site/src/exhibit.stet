// The herd that's on show, and the winters that visitors have sent it.
import json { Json }
import page
import storage
import ./history { History, Plan, Winter, Winters }
import ./layout { columns_for }
import ./lesson { Lesson }
import ./library
import ./notches { Reruns }
import ./presets { Preset }
import ./setup { Setup }
import ./shelf { Opened }

// One opening of a lesson. `shown` is what visitors have made of it.
data Visit is Json { id: Text, source: Source, lesson: Lesson, shown: Setup }

// A link's lesson has nothing to do with a kept one of the same name. One that's been deleted from
// the list may have the last copy of its captions, so it only follows a kept one that has them too.
pub type Source is Json = list | link | deleted

// The guide's herd is kept for good, and a visitor's winters until their tab is closed. Both are
// left alone while a lesson is open.
live saved_plan = storage.slot("plan", Preset.settled.plan())
live saved_winters = storage.slot("winters", Winters {}, area: :session)
live saved_visit = storage.slot<Visit?>("visit", none, area: :session)

live visit = @saved_visit.value
pub live visit_id = @visit?.id

pub live opened =
  @visit.map(open => Opened { lesson: open.lesson, is_listed: open.source is :list })

// The kept lesson may have changed since it was opened. If it's deleted, the tab's own copy stays.
live kept = if @visit is some(open) and library.kept.find(open.lesson.name) is some(found) {
  match open.source {
    :list => found
    :deleted if found.has_captions_of(open.lesson) => found
    else => none
  }
} else {
  none
}

pub live is_kept = @kept is not none
pub live lesson = if @is_kept { @kept } else { @visit?.lesson }

pub live shown = @visit?.shown else Setup { plan: @saved_plan.value, winters: @saved_winters.value }

// This is what Start over goes back to.
pub live start = @lesson?.setup else Setup { plan: @saved_plan.value, winters: Winters {} }
pub live is_as_started = @shown.matches(@start)
pub live is_changed = @lesson is not none and not @is_as_started
pub live has_unsaved_plan = @lesson is some(open) and @shown.plan != open.setup.plan

// A changed lesson's captions may be untrue, so its stops are put away.
pub live unchanged_lesson = if @is_changed { none } else { @lesson }

pub live winters = @shown.winters
pub live history = History(@shown.plan, @winters)
pub live reruns = Reruns(@history)
pub live columns = columns_for(@history)

task update_copy {
  restart on @kept, @visit_id

  open = @visit else return
  if @kept is some(newest) {
    updated = Visit { ..open, source: :list, lesson: newest }
    if updated != open { @saved_visit.set(updated) }
  } else if open.source is :list {
    @saved_visit.set(Visit { ..open, source: :deleted })
  }
}

pub fn open_lesson(chosen: Lesson, source: Source) {
  @saved_visit.set(Visit { id: page.uuid(), source, lesson: chosen, shown: chosen.setup })
}

pub fn close_lesson() { @saved_visit.set(none) }

pub fn set_plan(plan: Plan) {
  open = @visit else return @saved_plan.set(plan)
  @saved_visit.set(Visit { ..open, shown: Setup { ..open.shown, plan } })
}

fn set_winters(chosen: Winters) {
  open = @visit else return @saved_winters.set(chosen)
  @saved_visit.set(Visit { ..open, shown: Setup { ..open.shown, winters: chosen } })
}

pub fn add_winter(winter: Winter) { set_winters(@winters.plus(winter)) }

pub fn remove_winter(winter: Winter) { set_winters(@winters.without(winter)) }

pub fn show(setup: Setup) {
  if setup.plan != @shown.plan { set_plan(setup.plan) }
  set_winters(setup.winters)
}
