// Paints a rod's cross section. As at the bench, each step takes the whole picture of the rod
// before it, and shrinks, bends or repeats that. So the work grows with the steps and not with the
// petals.
import browser
import math { tau }
import ../rules/glass { Color }
import ../rules/rod { Count, Rod }
import ./point { Point }
import ./shapes
import ./sprite { Pen, Sprite, fill_circle }

// A part is never painted smaller than this many pixels, so that it keeps its mix of colors.
const least_radius = 3.0

pub fn picture(rod: Rod, wanted_radius: F64) -> Sprite {
  radius = max(wanted_radius, least_radius)
  Sprite.painted(radius, pen => match rod {
    :plain(color) => paint_layer(pen, color, radius)
    :coated(inner, color) => {
      share = shapes.share_under_coat(inner)
      paint_layer(pen, color, radius)
      picture(inner, radius * share).stamp(pen, size: share)
    }
    :pinched(inner, points) => picture(inner, radius).bend(pen, shapes.star(points, wedges(radius)))
    :bundled(petal, petals, heart) => {
      share = shapes.heart_radius(petals)
      picture(heart, radius * share).stamp(pen, size: share)
      paint_petals(pen, picture(petal, radius * petal_size), petals)
    }
  })
}

// How many wedges to bend a picture in. Each count divides evenly among a star's points.
fn wedges(radius: F64) -> Size {
  if radius > 120.0 { 240 } else { 120 }
}

// No petal reaches further than this from its own center.
const petal_size = 0.5

fn paint_petals(pen: Pen, round: Sprite, petals: Count) {
  outline = shapes.petal(petals, 60).map(reach => reach / petal_size)
  petal = Sprite.painted(round.radius, petal_pen => round.bend(petal_pen, outline))
  for at in 0..petals {
    pen.save()
    pen.rotate(tau * F64(at) / F64(petals))
    petal.stamp(pen, size: petal_size, at: Point { y: -shapes.petal_distance(petals) })
    pen.restore()
  }
}

// Every layer darkens toward a fine seam at its edge. That keeps a red star visible inside a red
// coat, which the record tells apart from a plain red rod.
fn paint_layer(pen: Pen, color: Color, radius: F64) {
  pen.fill_style = color.hex
  fill_circle(pen, 1.0)
  seam = min(0.04, 2.5 / radius)
  shade = pen.create_radial_gradient(0, 0, 0, 0, 0, 1)
  shade.add_color_stop(0.5, "{color.deep}00")
  shade.add_color_stop(0.8, "{color.deep}18")
  shade.add_color_stop(1.0 - 1.5 * seam, "{color.deep}55")
  shade.add_color_stop(1.0, color.deep)
  pen.fill_style = shade
  fill_circle(pen, 1.0)
}
