// Paints a rod's cross section. As at the bench, each step takes the whole picture of the rod
// before it, and shrinks, bends or repeats that. So the work grows with the steps and not with the
// petals.
import browser
import math { tau }
import ../rules/glass { Color }
import ../rules/rod { Count, Rod }
import ./point { Point }
import ./shapes { Outline }
import ./sprite { Pen, Sprite, fill_circle, fill_fading }

// A part whose radius is under this many pixels is painted as a dot. Without that, bundles of
// bundles would need thousands of pictures that nobody could see.
const least_radius = 2.5

// No petal reaches further than this from its own center.
const petal_size = 0.5

// A rod's last step, with pictures of what went into it.
pub type Step =
  | core(color: Color)
  | coat(inner: Sprite, share: F64, color: Color)
  | pinch(inner: Sprite, outline: Outline)
  | bundle(ring: Ring)

// `bent` is scratch space, where the petal is bent once for all its copies.
pub data Ring { round: Sprite, bent: Sprite, petals: Count, heart: Sprite? }

pub fn picture(rod: Rod, radius: F64) -> Sprite {
  step = if radius < least_radius { :core(rod.outermost_color()) } else { last_step(rod, radius) }
  Sprite.painted(radius, pen => step.paint(pen, radius, 1.0))
}

pub fn last_step(rod: Rod, radius: F64) -> Step {
  match rod {
    :plain(color) => :core(color)
    :coated(inner, color) => {
      share = shapes.share_under_coat(inner)
      :coat(picture(inner, radius * share), share, color)
    }
    :pinched(inner, points) => :pinch(picture(inner, radius), shapes.star(points, wedges(radius)))
    :bundled(petal, petals, heart) => bundle_step(petal, petals, heart, radius)
  }
}

// A bundle has no heart while the player is choosing one.
pub fn bundle_step(petal: Rod, petals: Count, heart: read Rod?, radius: F64) -> Step {
  round = picture(petal, radius * petal_size)
  :bundle(Ring {
    round,
    bent: Sprite.blank(round.radius),
    petals,
    heart: heart.map(rod => picture(rod, radius * shapes.heart_radius(petals))),
  })
}

// How many wedges to bend a picture in. Each count divides evenly among a star's points.
fn wedges(radius: F64) -> Size {
  if radius > 120.0 { 240 } else { 120 }
}

// `done` is 0 for the rod as it was before the step, and 1 for the rod that the step makes.
pub fn Step.paint(self, pen: Pen, radius: F64, done: F64) {
  match self {
    :core(color) => paint_layer(pen, color, radius)
    :coat(inner, share, color) => {
      pen.global_alpha = min(3.0 * done, 1.0)
      paint_layer(pen, color, radius)
      pen.global_alpha = 1.0
      inner.stamp(pen, size: toward(share, done))
    }
    :pinch(inner, outline) => inner.bend(pen, outline.map(reach => toward(reach, done)))
    :bundle(ring) => ring.paint(pen, done)
  }
}

// A size on its way from 1 to its final value.
fn toward(final: F64, done: F64) -> F64 { 1.0 + (final - 1.0) * done }

fn Ring.paint(self, pen: Pen, done: F64) {
  if @heart is some(heart) {
    heart.stamp(pen, size: shapes.heart_radius(@petals))
  } else {
    paint_gap(pen, shapes.heart_radius(@petals) * 0.85)
  }

  outline = shapes.petal(@petals, 60).map(reach => toward(reach / petal_size, done))
  @bent.repaint(scratch => @round.bend(scratch, outline))
  top = Point { y: -shapes.petal_distance(@petals) * done }
  for at in 0..@petals {
    pen.save()
    pen.rotate(tau * F64(at) / F64(@petals))
    @bent.stamp(pen, size: toward(petal_size, done), at: top)
    pen.restore()
  }
}

// A circle of dots marks where the heart will go.
fn paint_gap(pen: Pen, radius: F64) {
  pen.fill_style = "#ffab5c"
  for at in 0..24 {
    fill_circle(pen, 0.012, at: Point.toward(tau * F64(at) / 24.0) * radius)
  }
}

// Every layer darkens toward a fine seam at its edge. That keeps a red star visible inside a red
// coat, which the record tells apart from a plain red rod.
fn paint_layer(pen: Pen, color: Color, radius: F64) {
  pen.fill_style = color.hex
  fill_circle(pen, 1.0)
  seam = min(0.04, 2.5 / radius)
  fill_fading(pen, Point {}, 1.0, [
    (0.5, "{color.deep}00"),
    (0.8, "{color.deep}18"),
    (1.0 - 1.5 * seam, "{color.deep}55"),
    (1.0, "{color.deep}ff"),
  ])
}
