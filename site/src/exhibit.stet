// The herd that's on show, and the winters that visitors have sent it.
import storage
import ./history { History, Plan, Winter, Winters }
import ./layout { columns_for }
import ./presets { Preset }

// The guide's herd outlasts a reload. A visitor's winters don't.
live saved_plan = storage.slot("plan", Preset.settled.plan())
pub var winters = Winters {}

pub live history = History(@saved_plan.value, @winters)
pub live columns = columns_for(@history)

pub fn set_plan(plan: Plan) { @saved_plan.set(plan) }

pub fn add_winter(winter: Winter) { @winters = @winters.plus(winter) }

pub fn remove_winter(winter: Winter) { @winters = @winters.without(winter) }

pub fn clear_winters() { @winters = Winters {} }
