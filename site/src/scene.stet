// Turns a history into the bars and figures of one frame. It knows nothing about the canvas.
import ./census { Year }
import ./herd { Age, Sex, age_count }
import ./history { History, Spot }
import ./layout { Layout }
import ./rates { Stage, stage_of }

pub type Pose = standing | grazing | left_step | right_step

// `x` and `y` are between its feet. A ghost is an animal that only the mild years have.
pub data Figure {
  x: F64,
  y: F64,
  stage: Stage,
  sex: Sex,
  faces_left: Bool,
  pose: Pose = :standing,
  is_ghost: Bool = false,
  opacity: F64 = 1.0,
}

// The cows or the bulls of one generation.
pub data Bar { age: Age, sex: Sex, count: Int }

pub fn bars(history: History, year: Year) -> List<Bar> {
  var found = List<Bar>()
  for age in reverse 0..age_count {
    for sex in Sex.all {
      found.push(Bar { age, sex, count: history.group(Spot { year, age }).count(sex) })
    }
  }

  found
}

pub fn Bar.figures(self, layout: Layout) -> List<Figure> {
  List.filled_by(@count, place => Figure {
    x: layout.edge(@sex, F64(place) + 0.5),
    y: layout.ground(F64(@age)),
    stage: stage_of(@age),
    sex: @sex,
    faces_left: @sex is :bull,
  })
}
