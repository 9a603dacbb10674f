// Pictures that are painted once off the screen, and then stamped or bent.
import browser
import math { tau }
import ./point { Point }
import ./shapes { Outline }

pub type Pen = CanvasRenderingContext2D

// A picture of whatever lies within 1 of the origin, at `radius` pixels to the unit.
pub data Sprite { canvas: HTMLCanvasElement, radius: F64 }

pub fn Sprite.blank(radius: F64) -> Sprite {
  canvas = document.create_element("canvas")
  canvas.width = 2.0 * (radius.ceil() + 2.0)
  canvas.height = canvas.width
  Sprite { canvas, radius }
}

pub fn Sprite.painted(radius: F64, paint: fn(Pen)) -> Sprite {
  sprite = Sprite.blank(radius)
  sprite.repaint(paint)
  sprite
}

// The pen that `paint` gets has its origin in the middle, and is scaled to the unit.
pub fn Sprite.repaint(self, paint: fn(Pen)) {
  pen = @canvas.get_context("2d") else return
  middle = F64(@canvas.width) / 2.0
  pen.save()
  pen.clear_rect(0, 0, 2.0 * middle, 2.0 * middle)
  pen.transform(@radius, 0, 0, @radius, middle, middle)
  paint(pen)
  pen.restore()
}

// Half the canvas's width, in units. It's a little over 1, to leave room for a soft edge.
fn Sprite.extent(self) -> F64 { (@radius.ceil() + 2.0) / @radius }

pub fn Sprite.stamp(self, pen: Pen, size: F64 = 1.0, at: Point = Point {}) {
  half = @extent() * size
  pen.draw_image(@canvas, at.x - half, at.y - half, 2.0 * half, 2.0 * half)
}

// Draws the sprite with its rim pushed to the outline, and everything inside moved in proportion. A
// canvas can't bend a picture, so this cuts it into thin wedges and stretches each one.
pub fn Sprite.bend(self, pen: Pen, outline: Outline) {
  pen.fill_style = pen.create_pattern(@canvas, "no-repeat") else return
  step = tau / F64(outline.size)
  for at, reach in outline {
    from = Point.toward(step * F64(at))
    to = Point.toward(step * F64(at + 1))
    pen.save()
    stretch(pen, from, reach, to, outline[(at + 1) % outline.size])
    @fill_wedge(pen, from, to)
    pen.restore()
  }
}

// Applies the linear map that lengthens each of two directions by its own factor.
fn stretch(pen: Pen, one: Point, one_by: F64, other: Point, other_by: F64) {
  area = one.x * other.y - other.x * one.y
  across = (one * (one_by * other.y) - other * (other_by * one.y)) / area
  down = (other * (other_by * one.x) - one * (one_by * other.x)) / area
  pen.transform(across.x, across.y, down.x, down.y, 0, 0)
}

// The wedge is widened by a pixel or so, or the seams between wedges would show.
fn Sprite.fill_wedge(self, pen: Pen, from: Point, to: Point) {
  sideways = Point { x: -from.y, y: from.x } * (1.2 / @radius)
  pen.begin_path()
  for corner in [-sideways, from * @extent() - sideways, to * @extent() + sideways, sideways] {
    pen.line_to(corner.x, corner.y)
  }

  // The pattern is measured in the sprite's pixels, from its top left corner.
  pen.transform(1.0 / @radius, 0, 0, 1.0 / @radius, -@extent(), -@extent())
  pen.fill()
}

pub fn fill_circle(pen: Pen, radius: F64, at: Point = Point {}) {
  pen.begin_path()
  pen.arc(at.x, at.y, radius, 0, tau)
  pen.fill()
}

// Fills a circle with colors that each apply at a share of the way from its center to its edge.
pub fn fill_fading(pen: Pen, at: Point, radius: F64, stops: [(F64, Text)]) {
  fade = pen.create_radial_gradient(at.x, at.y, 0, at.x, at.y, radius)
  for (share, color) in stops { fade.add_color_stop(share, color) }
  pen.fill_style = fade
  fill_circle(pen, radius, at: at)
}

// Lays a color over whatever has been painted so far.
pub fn tint(pen: Pen, color: Str) {
  pen.save()
  pen.global_composite_operation = :source_atop
  pen.fill_style = color
  pen.fill_rect(-2, -2, 4, 4)
  pen.restore()
}

// Replaces what's on a canvas of the page. The pen's unit is half the canvas's width.
pub fn show(canvas: HTMLCanvasElement, paint: fn(Pen)) {
  Sprite { canvas, radius: F64(canvas.width) / 2.0 }.repaint(paint)
}
