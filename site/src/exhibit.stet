// The herd that's on show, and the winters that visitors have sent it.
import storage
import ./history { History, Plan, Winter, Winters }
import ./layout { columns_for }
import ./presets { Preset }

// The guide's herd is kept for good, and a visitor's winters until their tab is closed.
live saved_plan = storage.slot("plan", Preset.settled.plan())
live saved_winters = storage.slot("winters", Winters {}, area: :session)

pub live winters = @saved_winters.value
pub live history = History(@saved_plan.value, @winters)
pub live columns = columns_for(@history)

pub fn set_plan(plan: Plan) { @saved_plan.set(plan) }

pub fn add_winter(winter: Winter) { @saved_winters.set(@winters.plus(winter)) }

pub fn remove_winter(winter: Winter) { @saved_winters.set(@winters.without(winter)) }

pub fn clear_winters() { @saved_winters.set(Winters {}) }
