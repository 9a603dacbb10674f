// Makes a flat cross section look like a polished slice of glass.
import browser
import ./point { Point }
import ./sprite { Pen, Sprite, tint }

// The slice's radius, as a share of its canvas's. The rest is for its thickness and its shadow.
pub const size = 0.9

const thickness = Point { x: 0.012, y: 0.05 }

pub fn paint(pen: Pen, face: Sprite, turn: F64) {
  for layer in reverse 1..=6 {
    stamp_turned(pen, face, turn, thickness * (F64(layer) / 6.0))
  }

  tint(pen, "rgb(15 5 25 / 0.5)")
  stamp_turned(pen, face, turn, Point {})
  polish(pen)
}

fn stamp_turned(pen: Pen, sprite: Sprite, turn: F64, at: Point) {
  pen.save()
  pen.translate(at.x, at.y)
  pen.rotate(turn)
  sprite.stamp(pen, size: size)
  pen.restore()
}

// The light comes from the top left, and stays there while the slice turns.
fn polish(pen: Pen) {
  light = pen.create_linear_gradient(-0.7, -0.8, 0.7, 0.8)
  light.add_color_stop(0.0, "rgb(255 255 255 / 0.26)")
  light.add_color_stop(0.3, "rgb(255 255 255 / 0.07)")
  light.add_color_stop(0.305, "rgb(255 255 255 / 0)")
  light.add_color_stop(0.7, "rgb(0 0 20 / 0)")
  light.add_color_stop(1.0, "rgb(0 0 20 / 0.16)")
  pen.save()
  pen.global_composite_operation = :source_atop
  pen.fill_style = light
  pen.fill_rect(-1, -1, 2, 2)
  pen.restore()
}
