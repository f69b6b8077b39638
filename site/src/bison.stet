// Draws one bison, facing right, in a box that's 100 wide with its feet at a height of 70.
import browser
import ./herd { Sex }
import ./rates { Stage }
import ./figures { Pose }

type Pen = OffscreenCanvasRenderingContext2D

data Shape { body: Str, cape: Str, head: Str }

const grown = Shape {
  body: "M9 32C10 23 22 21 34 19L60 16L62 51C50 54 38 52 29 48C18 52 8 45 9 32Z",
  cape: "M36 19C44 11 53 3 63 4C72 5 78 14 82 22L80 46L73 59L67 55L61 60L57 54L50 55C44 46 44 31 36 19Z",
  head: "M74 24C79 16 91 17 94 27L98 45C98 49 94 51 91 51L87 60L82 52C75 49 71 35 74 24Z",
}

const newborn = Shape {
  body: "M12 28C13 19 26 19 38 19L62 17L64 45C50 47 40 46 30 43C19 46 11 40 12 28Z",
  cape: "M46 19C54 13 66 12 76 16L80 32C76 42 68 47 56 46C52 38 52 28 46 19Z",
  head: "M73 17L70 8L79 12C87 9 92 14 94 21L98 31C97 37 90 38 85 35C76 33 72 26 73 17Z",
}

const horn = "M84 31C77 28 77 19 84 13C83 20 85 24 89 27Z"

data Coat { body: Str, cape: Str, head: Str, outline: Str = "#f6e7bd" }

const ghostly = Coat { body: "#f7fcff", cape: "#e6f3fc", head: "#d5e9f8", outline: "#3b82bd" }

table coat_of(stage: Stage, sex: Sex) -> Coat {
  :calf  | _     => Coat { body: "#c96a2b", cape: "#d97d38", head: "#b55820" }
  :young | _     => Coat { body: "#7a4826", cape: "#a56531", head: "#59331b" }
  :adult | :cow  => Coat { body: "#553320", cape: "#8a5730", head: "#382115" }
  :adult | :bull => Coat { body: "#3d2618", cape: "#754823", head: "#24150d" }
  :elder | _     => Coat { body: "#4f4038", cape: "#8f7f6e", head: "#342a25" }
}

table size_of(stage: Stage, sex: Sex) -> F64 {
  :calf  | _     => 0.7
  :young | _     => 0.8
  _      | :cow  => 0.9
  _      | :bull => 1.0
}

pub fn draw_bison(pen: Pen, stage: Stage, sex: Sex, pose: Pose, is_ghost: Bool) {
  shape = if stage is :calf { newborn } else { grown }
  coat = if is_ghost { ghostly } else { coat_of(stage, sex) }
  size = size_of(stage, sex)
  pen.translate(50.0 * (1.0 - size), 70.0 * (1.0 - size))
  pen.scale(size, size)
  pen.line_join = :round
  pen.line_cap = :round

  draw_legs(pen, pose, if is_ghost { coat.outline } else { coat.head })

  // The outline keeps an animal apart from the one that it overlaps.
  pen.stroke_style = coat.outline
  pen.line_width = 5
  pen.stroke(Path2D(shape.body))
  pen.stroke(Path2D(shape.cape))
  at_head(pen, pose, () => pen.stroke(Path2D(shape.head)))

  fill(pen, shape.body, coat.body)
  fill(pen, shape.cape, coat.cape)
  at_head(pen, pose, () => {
    fill(pen, shape.head, coat.head)
    if stage is not :calf {
      fill(pen, horn, if is_ghost { coat.outline } else { "#f3ead6" })
    }
  })
}

fn draw_legs(pen: Pen, pose: Pose, color: Str) {
  stride = match pose {
    :left_step => 9
    :right_step => -7
    :standing | :grazing => 0
  }

  pen.stroke_style = color
  pen.line_width = 6.5
  pen.stroke(Path2D("M18 40L{15 + stride} 67M26 40L{27 - stride} 67"))
  pen.stroke(Path2D("M58 42L{57 - stride} 67M68 42L{69 + stride} 67"))

  // This is the tail.
  pen.line_width = 3.5
  pen.stroke(Path2D("M12 27Q3 30 4 45"))
}

fn at_head(pen: Pen, pose: Pose, draw: fn()) {
  pen.save()
  if pose is :grazing {
    pen.translate(76, 38)
    pen.rotate(0.4)
    pen.translate(-74, -28)
  }

  draw()
  pen.restore()
}

fn fill(pen: Pen, path: Str, color: Str) {
  pen.fill_style = color
  pen.fill(Path2D(path))
}
