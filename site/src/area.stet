// Rectangles on a canvas, in CSS pixels.
pub type Point = (F64, F64)

pub data Area { left: F64, top: F64, right: F64, bottom: F64 }

pub fn Area.around(middle: Point, width: F64, height: F64) -> Area {
  (left, top) = (middle.0 - width / 2.0, middle.1 - height / 2.0)
  Area { left, top, right: left + width, bottom: top + height }
}

pub fn Area.width(self) -> F64 { @right - @left }

pub fn Area.height(self) -> F64 { @bottom - @top }

pub fn Area.middle(self) -> Point { ((@left + @right) / 2.0, (@top + @bottom) / 2.0) }
