// The herd that's on show, and the winters that visitors have sent it.
import ./history { History, Winter, Winters }
import ./layout { columns_for }
import ./presets { Preset }

pub var winters = Winters {}

pub live history = History(Preset.settled.plan(), @winters)
pub live columns = columns_for(@history)

pub fn add_winter(winter: Winter) { @winters = @winters.plus(winter) }

pub fn remove_winter(winter: Winter) { @winters = @winters.without(winter) }

pub fn clear_winters() { @winters = Winters {} }
