// The clear ball of a paperweight, whose radius is 1, and the light on it.
import browser
import math { pi }
import ../rules/glass { Color }
import ./point { Point }
import ./sprite { Pen, fill_circle, fill_fading }

// The ball's shadow on the table, with a spot where it focuses the light.
pub fn paint_shadow(pen: Pen, ground: Color) {
  pen.save()
  pen.transform(1.05, 0, 0, 0.2, 0.04, 0.96)
  fill_fading(pen, Point {}, 1.0, [(0.3, "#000000dd"), (1.0, "#00000000")])
  spot = [(0.0, "#fff3dcaa"), (0.35, "{ground.hex}77"), (1.0, "{ground.hex}00")]
  fill_fading(pen, Point { x: 0.25, y: 0.28 }, 0.55, spot)
  pen.restore()
}

// The glass behind the cushion, which picks up its color.
pub fn paint_back(pen: Pen, ground: Color) {
  pen.fill_style = "#15121ce6"
  fill_circle(pen, 1.0)
  fill_fading(pen, Point {}, 1.0, [(0.5, "#9cc4e008"), (0.85, "#9cc4e024"), (1.0, "#9cc4e055")])
  glow = pen.create_linear_gradient(0, -0.9, 0, 1)
  glow.add_color_stop(0, "{ground.hex}00")
  glow.add_color_stop(1, "{ground.hex}88")
  pen.fill_style = glow
  fill_circle(pen, 1.0)
}

// The glass in front of it.
pub fn paint_front(pen: Pen) {
  fill_fading(pen, Point {}, 1.0, [
    (0.7, "#0a081800"), (0.93, "#0a081855"), (0.975, "#8fb4d655"), (0.993, "#e8f4ffbb"),
    (1.0, "#e8f4ff33"),
  ])
  fill_fading(pen, Point { x: -0.33, y: -0.4 }, 0.48, [(0.0, "#ffffff2e"), (1.0, "#ffffff00")])
  paint_window(pen)
  paint_furnace(pen)
}

// A window of six panes, which bends with the glass.
fn paint_window(pen: Pen) {
  light = pen.create_linear_gradient(-0.65, -0.65, -0.35, -0.35)
  light.add_color_stop(0, "#f2f8ffbb")
  light.add_color_stop(1, "#f2f8ff00")
  pen.fill_style = light
  for (inner, outer) in [(0.69, 0.79), (0.805, 0.885)] {
    for from in [1.16 * pi, 1.225 * pi, 1.29 * pi] {
      pen.begin_path()
      pen.arc(0, 0, outer, from, from + 0.058 * pi)
      pen.arc(0, 0, inner, from + 0.058 * pi, from, counterclockwise: true)
      pen.fill()
    }
  }
}

// A crescent of the furnace's glow, low on the other side.
fn paint_furnace(pen: Pen) {
  pen.fill_style = "#ffc89040"
  pen.begin_path()
  pen.arc(0, 0, 0.96, 0.05 * pi, 0.45 * pi)
  pen.quadratic_curve_to(0.77, 0.77, 0.96 * (0.05 * pi).cos(), 0.96 * (0.05 * pi).sin())
  pen.fill()
}
