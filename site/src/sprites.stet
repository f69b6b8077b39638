// A sheet with every kind of bison drawn once. Copying from it is quick enough for a large herd.
import browser
import ./bison { draw_bison }
import ./herd { Sex }
import ./rates { Stage }
import ./figures { Figure, Pose }

// A cell is this much wider than its bison, whose feet are this far down it.
const cell_scale = 1.1
const feet = 75.0 / 110.0

// A figure's width is in CSS pixels, and the screen has `pixel_ratio` of its own to each of those.
pub data SpriteSize { figure_width: F64, pixel_ratio: F64 }

// `cell` is in the screen's own pixels.
pub type Sprites { sheet: OffscreenCanvas, pub readonly size: SpriteSize, cell: Int }

// This sizes the sheet, and paints over whatever was on it.
pub fn Sprites.new(sheet: OffscreenCanvas, size: SpriteSize) -> Sprites {
  cell = (size.figure_width * cell_scale * size.pixel_ratio).to_int_clamped(1, 400)
  sheet.width = cell * Stage.all.size * 4
  sheet.height = cell * Pose.all.size * 2
  sprites = Sprites { sheet, size, cell }
  pen = sheet.get_context("2d") else panic("the sheet has a 2D context")
  for figure in every_look() { sprites.fill_cell(pen, figure) }
  sprites
}

pub fn Sprites.draw(self, pen: CanvasRenderingContext2D, figure: Figure) {
  (left, top) = @corner(figure)
  side = F64(@cell) / @size.pixel_ratio
  x = @snap(figure.x - side / 2.0)
  y = @snap(figure.y - side * feet)
  pen.global_alpha = figure.opacity
  pen.draw_image(@sheet, left, top, @cell, @cell, x, y, side, side)
  pen.global_alpha = 1
}

// A copy that's between pixels would be blurred.
fn Sprites.snap(self, position: F64) -> F64 {
  (position * @size.pixel_ratio).round() / @size.pixel_ratio
}

fn Sprites.corner(self, figure: Figure) -> (Int, Int) {
  column = Int(figure.stage) * 4 + Int(figure.sex) * 2 + Int(figure.is_ghost)
  row = Int(figure.pose) * 2 + Int(figure.faces_left)
  (column * @cell, row * @cell)
}

fn Sprites.fill_cell(self, pen: OffscreenCanvasRenderingContext2D, figure: Figure) {
  (left, top) = @corner(figure)
  scale = F64(@cell) / (100.0 * cell_scale)
  pen.save()
  pen.translate(F64(left) + F64(@cell) / 2.0, F64(top) + F64(@cell) * feet)
  pen.scale(if figure.faces_left { -scale } else { scale }, scale)
  pen.translate(-50, -70)
  draw_bison(pen, figure.stage, figure.sex, figure.pose, figure.is_ghost)
  pen.restore()
}

fn every_look() -> List<Figure> {
  var looks = List<Figure>()
  for stage in Stage.all {
    for sex in Sex.all {
      for faces_left in [false, true] {
        figure = Figure { x: 0.0, y: 0.0, stage, sex, faces_left }
        looks.push(Figure { ..figure, is_ghost: true })
        for pose in Pose.all { looks.push(Figure { ..figure, pose }) }
      }
    }
  }

  looks
}
