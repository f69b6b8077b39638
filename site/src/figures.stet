// Where each animal is in a frame, and what it's doing.
import ./herd { Sex, oldest_age }
import ./layout { Layout }
import ./motion { mix, scatter }
import ./rates { Stage, stage_of }
import ./scene { Bar }

pub type Pose = standing | grazing | left_step | right_step

// `x` and `y` are between its feet. A ghost is an animal that only the mild years have.
pub data Figure {
  x: F64,
  y: F64,
  stage: Stage,
  sex: Sex,
  faces_left: Bool,
  pose: Pose = :standing,
  is_ghost: Bool = false,
  opacity: F64 = 1.0,
}

// `seconds` is a clock that keeps legs and heads moving.
pub fn figures(bars: [Bar], layout: Layout, seconds: F64) -> List<Figure> {
  var found = List<Figure>()
  for bar in bars {
    for place in 0..max(bar.before, bar.after) {
      opacity = fade(place < bar.before, place < bar.after, bar.change())
      if opacity > 0.0 {
        found.push(Figure { ..in_row(bar, place, layout, seconds), opacity })
      }
    }
  }

  found
}

fn fade(was_there: Bool, is_there: Bool, progress: F64) -> F64 {
  mix(F64(Int(was_there)), F64(Int(is_there)), progress)
}

// A number that an animal keeps all its life.
fn identity(bar: Bar, place: Int) -> Int {
  (bar.season.year - bar.age) * 200 + Int(bar.sex) * 100 + place
}

fn in_row(bar: Bar, place: Int, layout: Layout, seconds: F64) -> Figure {
  animal = identity(bar, place)
  Figure {
    x: layout.edge(bar.sex, F64(place) + 0.5),
    y: layout.ground(bar.level()),
    stage: stage_of(bar.level().round().to_int_clamped(0, oldest_age)),
    sex: bar.sex,
    faces_left: bar.sex is :bull,
    pose: if 0.0 < bar.season.climbing() < 1.0 {
      walking(animal, seconds)
    } else {
      resting(animal, seconds)
    },
  }
}

fn walking(animal: Int, seconds: F64) -> Pose {
  beat = (seconds * 9.0 + scatter(animal, 0) * 4.0).floor_mod(4.0)
  if beat < 1.0 { :left_step } else if 2.0 <= beat < 3.0 { :right_step } else { :standing }
}

fn resting(animal: Int, seconds: F64) -> Pose {
  if (seconds / 11.0 + scatter(animal, 1)).floor_mod(1.0) < 0.22 { :grazing } else { :standing }
}
