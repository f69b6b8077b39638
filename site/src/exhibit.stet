// The herd that's on show, and the winters that visitors have sent it.
import ./history { History, Winters }
import ./layout { columns_for }
import ./presets { Preset }

pub live history = History(Preset.settled.plan(), Winters {})
pub live columns = columns_for(@history)
