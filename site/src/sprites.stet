// A sheet with every kind of bison drawn once. Copying from it is quick enough for a large herd.
import browser
import ./bison { draw_bison }
import ./herd { Sex }
import ./rates { Stage }
import ./figures { Figure, Pose }

// A cell is this much wider than its bison, whose feet are this far down it.
const cell_scale = 1.1
const feet = 75.0 / 110.0

// `cell` is in the screen's own pixels, of which there are `pixel_ratio` to a CSS pixel.
pub type Sprites { sheet: OffscreenCanvas, cell: Int, pixel_ratio: F64 }

// This paints over whatever was on the sheet.
pub fn Sprites.new(sheet: OffscreenCanvas, figure_width: F64, pixel_ratio: F64) -> Sprites {
  cell = (figure_width * cell_scale * pixel_ratio).to_int_clamped(1, 400)
  sheet.width = cell * Stage.all.size * 4
  sheet.height = cell * Pose.all.size * 2
  sprites = Sprites { sheet, cell, pixel_ratio }
  pen = sheet.get_context("2d") else panic("the sheet has a 2D context")
  for figure in every_look() { sprites.fill_cell(pen, figure) }
  sprites
}

pub fn Sprites.draw(self, pen: CanvasRenderingContext2D, figure: Figure) {
  (left, top) = @corner(figure)
  size = F64(@cell) / @pixel_ratio
  x = @snap(figure.x - size / 2.0)
  y = @snap(figure.y - size * feet)
  pen.global_alpha = figure.opacity
  pen.draw_image(@sheet, left, top, @cell, @cell, x, y, size, size)
  pen.global_alpha = 1
}

// A copy that's between pixels would be blurred.
fn Sprites.snap(self, position: F64) -> F64 { (position * @pixel_ratio).round() / @pixel_ratio }

fn Sprites.corner(self, figure: Figure) -> (Int, Int) {
  column = Int(figure.stage) * 4 + Int(figure.sex) * 2 + Int(figure.is_ghost)
  row = Int(figure.pose) * 2 + Int(figure.faces_left)
  (column * @cell, row * @cell)
}

fn Sprites.fill_cell(self, pen: OffscreenCanvasRenderingContext2D, figure: Figure) {
  (left, top) = @corner(figure)
  scale = F64(@cell) / (100.0 * cell_scale)
  pen.save()
  pen.translate(F64(left) + F64(@cell) / 2.0, F64(top) + F64(@cell) * feet)
  pen.scale(if figure.faces_left { -scale } else { scale }, scale)
  pen.translate(-50, -70)
  draw_bison(pen, figure.stage, figure.sex, figure.pose, figure.is_ghost)
  pen.restore()
}

fn every_look() -> List<Figure> {
  var looks = List<Figure>()
  for stage in Stage.all {
    for sex in Sex.all {
      for faces_left in [false, true] {
        figure = Figure { x: 0.0, y: 0.0, stage, sex, faces_left }
        looks.push(Figure { ..figure, is_ghost: true })
        for pose in Pose.all { looks.push(Figure { ..figure, pose }) }
      }
    }
  }

  looks
}
