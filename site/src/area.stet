// Rectangles on a canvas, in CSS pixels.
pub type Point = (F64, F64)

pub data Area { left: F64, top: F64, right: F64, bottom: F64 }

pub fn Area.around(middle: Point, width: F64, height: F64) -> Area {
  (left, top) = (middle.0 - width / 2.0, middle.1 - height / 2.0)
  Area { left, top, right: left + width, bottom: top + height }
}

pub fn Area.width(self) -> F64 { @right - @left }

pub fn Area.height(self) -> F64 { @bottom - @top }

pub fn Area.middle(self) -> Point { ((@left + @right) / 2.0, (@top + @bottom) / 2.0) }

// Areas that only touch are clear of each other.
pub fn Area.is_clear_of(self, other: Area) -> Bool {
  @right <= other.left or other.right <= @left or @bottom <= other.top or other.bottom <= @top
}

fn Area.holds(self, other: Area) -> Bool {
  @left <= other.left and other.right <= @right and @top <= other.top and other.bottom <= @bottom
}

spec fn is_inside(x: F64, y: F64, area: Area) -> Bool {
  area.left < x < area.right and area.top < y < area.bottom
}

// What's left between a moved area and the one that it makes way for.
const margin = 1.0

// Moves `wanted` to the nearest place in `bounds` where it covers nothing that's `taken`.
pub fn nearest_clear(wanted: Area, bounds: Area, taken: [Area]) -> Area? {
  claim if result is some(found) {
    every x: F64 {
      every y: F64 {
        if is_inside(x, y, found) {
          is_inside(x, y, bounds) and every other in taken { not is_inside(x, y, other) }
        }
      }
    }
  }

  places_near(wanted, bounds, taken)
    .sorted_by(place => distance(place.middle(), wanted.middle()))
    .first_where(place => bounds.holds(place) and taken.all(other => place.is_clear_of(other)))
}

// The best place is where it's wanted or up against something, both across and down.
fn places_near(wanted: Area, bounds: Area, taken: [Area]) -> List<Area> {
  (x, y) = wanted.middle()
  (across, down) = (wanted.width() / 2.0 + margin, wanted.height() / 2.0 + margin)
  var lines: List<F64> = [y, bounds.top + down, bounds.bottom - down]
  for other in taken { lines.extend([other.top - down, other.bottom + down]) }

  var places = List<Area>()
  for line in lines {
    strip = Area.around((bounds.middle().0, line), bounds.width(), wanted.height())
    var stops: List<F64> = [x, bounds.left + across, bounds.right - across]
    for other in taken {
      if not strip.is_clear_of(other) { stops.extend([other.left - across, other.right + across]) }
    }

    for stop in stops {
      places.push(Area.around((stop, line), wanted.width(), wanted.height()))
    }
  }

  places
}

// Moving up or down counts for more, since on a pyramid that changes the age.
pub fn distance(one: Point, other: Point) -> F64 {
  (one.0 - other.0).abs() + 3.0 * (one.1 - other.1).abs()
}
