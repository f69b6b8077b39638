// Where each animal is in a frame, and what it's doing.
import ./herd { Sex, oldest_age }
import ./layout { Layout }
import ./motion { ease, mix, scatter }
import ./rates { Stage, stage_of }
import ./scene { Bar }

pub type Pose = standing | grazing | left_step | right_step

// `x` and `y` are between its feet. A ghost is an animal that only the mild years have.
pub data Figure {
  x: F64,
  y: F64,
  stage: Stage,
  sex: Sex,
  faces_left: Bool,
  pose: Pose = :standing,
  is_ghost: Bool = false,
  opacity: F64 = 1.0,
}

// `gathered` runs from 0, with the herd out on the prairie, to 1, with every animal in its place.
// `seconds` is a clock that keeps legs and heads moving. The farthest figures come first.
pub fn figures(bars: [Bar], layout: Layout, gathered: F64, seconds: F64) -> List<Figure> {
  var found = List<Figure>()
  for bar in bars {
    for place in 0..max(bar.before.mild, bar.after.mild) {
      figure = in_row(bar, place, layout, seconds)
      if figure.opacity > 0.0 {
        found.push(walk_in(figure, identity(bar, place), layout, gathered, seconds))
      }

      opacity = presence(bar, place, is_ghost: true) * pyramid_opacity(gathered)
      if opacity > 0.0 {
        found.push(Figure { ..figure, pose: :standing, is_ghost: true, opacity })
      }
    }
  }

  found.sort_with((a, b) => a.y < b.y)

  found
}

// The bars and the ghosts appear as the herd arrives.
pub fn pyramid_opacity(gathered: F64) -> F64 { ease(gathered, 0.45, 0.95) }

fn presence(bar: Bar, place: Int, is_ghost: Bool = false) -> F64 {
  (was_there, is_there) = (bar.before.fills(place, is_ghost), bar.after.fills(place, is_ghost))
  mix(F64(Int(was_there)), F64(Int(is_there)), bar.change())
}

// A number that an animal keeps all its life.
fn identity(bar: Bar, place: Int) -> Int { bar.birth_year() * 200 + Int(bar.sex) * 100 + place }

fn in_row(bar: Bar, place: Int, layout: Layout, seconds: F64) -> Figure {
  animal = identity(bar, place)
  Figure {
    x: layout.edge(bar.sex, F64(place) + 0.5),
    y: layout.ground(bar.level()),
    stage: stage_of(bar.level().round().to_int_clamped(0, oldest_age)),
    sex: bar.sex,
    opacity: presence(bar, place),
    faces_left: bar.sex is :bull,
    pose: if 0.0 < bar.season.climbing() < 1.0 {
      walking(animal, seconds)
    } else {
      resting(animal, seconds)
    },
  }
}

// Moves a figure back along its way from the prairie. Each animal sets out in its own time.
fn walk_in(placed: Figure, animal: Int, layout: Layout, gathered: F64, seconds: F64) -> Figure {
  delay = scatter(animal, 2) * 0.39
  progress = ease(gathered, delay, delay + 0.6)
  if progress == 1.0 { return placed }
  (x, y) = pasture(animal, layout)
  Figure {
    ..placed,
    x: mix(x, placed.x, progress),
    y: mix(y, placed.y, progress),
    faces_left: placed.x < x,
    pose: if progress > 0.0 { walking(animal, seconds) } else { resting(animal, seconds) },
  }
}

// Where an animal grazes. The hill narrows toward the top, and so does the herd.
fn pasture(animal: Int, layout: Layout) -> (F64, F64) {
  depth = scatter(animal, 3).pow(0.7)
  spread = mix(0.45, 0.97, ease(depth, 0.0, 0.6))
  (
    layout.center() + (scatter(animal, 4) - 0.5) * spread * layout.width,
    layout.height * mix(0.35, 0.99, depth),
  )
}

fn walking(animal: Int, seconds: F64) -> Pose {
  beat = (seconds * 9.0 + scatter(animal, 0) * 4.0).floor_mod(4.0)
  if beat < 1.0 { :left_step } else if 2.0 <= beat < 3.0 { :right_step } else { :standing }
}

fn resting(animal: Int, seconds: F64) -> Pose {
  if (seconds / 11.0 + scatter(animal, 1)).floor_mod(1.0) < 0.22 { :grazing } else { :standing }
}
