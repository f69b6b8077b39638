// The notch that's being traced. It's the one under the pointer, or else the one that's followed.
import ./clock
import ./exhibit
import ./history { Spot, Winter, generation_in }
import ./scene { bars }
import ./tracing { trace_back }

// The pointer is `level` rows up, and `reach` animals out from the aisle, on a canvas where a gap's
// count is as wide as `count_reach` animals. The place is kept, and not the notch, since the years
// may pass under a pointer that's standing still.
pub type Pointer = away | on_pyramid(level: F64, reach: F64, count_reach: F64) | on_chart(Spot)

var pointer = Pointer.away
var followed_birth_year: Int? = none

pub live hovered = notch_at(spot_under(@pointer))

pub live followed = if @followed_birth_year is some(born) {
  notch_at(generation_in(born, clock.year))
} else {
  none
}

live spot = if @hovered is not none { @hovered } else { @followed }
pub live traced = @spot.map(found => trace_back(exhibit.reruns, found))

fn spot_under(place: Pointer) -> Spot? {
  match place {
    :away => none
    :on_chart(cell) => cell
    :on_pyramid(level, reach, count_reach) => {
      if not clock.is_in_rows { return none }
      drawn = bars(exhibit.history, clock.season)
      bar = try drawn.first_where(each => each.covers(level, reach, count_reach))
      generation_in(bar.birth_year(), clock.year)
    }
  }
}

fn notch_at(place: Spot?) -> Spot? {
  if exhibit.history.missing(try place) > 0 { place } else { none }
}

pub fn point(place: Pointer) { @pointer = place }

pub fn follow(notch: Spot) { @followed_birth_year = notch.birth_year() }

// A press on the notch that's being followed lets it go, as does one where there's no notch.
pub fn press(place: Pointer) {
  if notch_at(spot_under(place)) is some(notch) and notch != @followed {
    follow(notch)
  } else {
    let_go()
  }
}

// If this closes the notch it's let go, or a later winter would bring its card back unasked.
pub fn make_mild(winter: Winter) {
  exhibit.remove_winter(winter)
  if @followed is none { let_go() }
}

pub fn let_go() { @followed_birth_year = none }

// Puts away whichever card is showing. A pointer that's at rest is forgotten until it moves.
pub fn dismiss() {
  let_go()
  @pointer = :away
}
