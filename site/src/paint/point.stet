// A position on a canvas, with y pointing down.
pub data Point { x: F64 = 0.0, y: F64 = 0.0 }
pub Point is vector

// Angles run clockwise from the top, as on a clock's face.
pub fn Point.toward(angle: F64) -> Point { Point { x: angle.sin(), y: -angle.cos() } }

pub fn Point.length(self) -> F64 { (@x * @x + @y * @y).sqrt() }

pub fn Point.turned(self, angle: F64) -> Point {
  (sine, cosine) = (angle.sin(), angle.cos())
  Point { x: @x * cosine - @y * sine, y: @x * sine + @y * cosine }
}
