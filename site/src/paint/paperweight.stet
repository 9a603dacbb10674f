// A paperweight: short lengths of rod, standing in a cushion of color under a ball of clear glass.
import browser
import math { tau }
import ../rules/glass { Color }
import ../rules/rod { Rod }
import ./design { Design }
import ./dome { Pose }
import ./globe
import ./layout { Placement }
import ./point { Point }
import ./section
import ./sprite { Pen, Sprite, tint }

// The ball's radius and center on its canvas, which leave room for its shadow.
const ball_size = 0.86
const ball_center = Point { y: -0.08 }

// How far the rods stand out of the cushion.
const stub_height = 0.08

// The cut end of a rod, and its shape in shade, which is stacked up to make its side.
data Stub { face: Sprite, side: Sprite }

pub type Paperweight { stubs: List<Stub>, placements: List<Placement>, ground: Color }

pub fn Paperweight.new(rods: [Rod], design: Design) -> Paperweight {
  placements = layout.placements(design.pattern, rods.size)
  Paperweight { stubs: rods.map(stub_of), placements, ground: design.ground }
}

fn stub_of(rod: Rod) -> Stub {
  face = section.picture(rod, 130.0)
  side = Sprite.painted(60.0, pen => {
    face.stamp(pen)
    tint(pen, rod.outermost_color().deep)
  })

  Stub { face, side }
}

pub fn Paperweight.paint(self, pen: Pen, pose: Pose) {
  pen.transform(ball_size, 0, 0, ball_size, ball_center.x, ball_center.y)
  globe.paint_shadow(pen, @ground)
  globe.paint_back(pen, @ground)

  // The stubs just over the skyline stick up from behind the cushion.
  far_to_near = @placements.sorted_by(placement => pose.facing(placement.spot.at))
  for placement in far_to_near {
    if -0.2 < pose.facing(placement.spot.at) < 0.0 { @paint_stub(pen, pose, placement) }
  }

  paint_cushion(pen, pose, @ground)
  for placement in far_to_near {
    if pose.facing(placement.spot.at) >= 0.0 { @paint_stub(pen, pose, placement) }
  }

  globe.paint_front(pen)
}

fn paint_cushion(pen: Pen, pose: Pose, ground: Color) {
  shading = pen.create_radial_gradient(-0.15, -0.1, 0.05, 0, 0.1, 0.95)
  shading.add_color_stop(0, ground.hex)
  shading.add_color_stop(0.85, ground.deep)
  pen.fill_style = shading
  pen.begin_path()
  for at in 0..90 {
    edge = pose.skyline(tau * F64(at) / 90.0)
    pen.line_to(edge.x, edge.y)
  }

  pen.fill()
  paint_lace(pen, pose)
}

// White threads spiral out over the cushion both ways, and cross in a net.
fn paint_lace(pen: Pen, pose: Pose) {
  pen.stroke_style = "#ffffff55"
  pen.line_width = 0.005
  pen.begin_path()
  for twist in [-0.9, 0.9] {
    for thread in 0..24 { trace_thread(pen, pose, tau * F64(thread) / 24.0, twist) }
  }

  pen.stroke()
}

fn trace_thread(pen: Pen, pose: Pose, start: F64, twist: F64) {
  var is_drawing = false
  for step in 1..=28 {
    distance = F64(step) / 18.0
    on_disc = Point.toward(start + twist * distance) * distance
    at = pose.project(on_disc, 0.0)
    is_seen = pose.facing(on_disc) > 0.0
    if is_drawing and is_seen { pen.line_to(at.x, at.y) } else { pen.move_to(at.x, at.y) }
    is_drawing = is_seen
  }
}

fn Paperweight.paint_stub(self, pen: Pen, pose: Pose, placement: Placement) {
  stub = @stubs[placement.rod]

  // The more of its side that shows, the more layers it takes to look solid.
  side = pose.project(placement.spot.at, stub_height) - pose.project(placement.spot.at, 0.0)
  layers = (side.length() / 0.006).to_int_clamped(1, 8)
  for layer in 0..layers {
    stamp_on_cushion(pen, pose, placement, stub.side, stub_height * F64(layer) / F64(layers))
  }

  if pose.facing(placement.spot.at) >= 0.0 {
    stamp_on_cushion(pen, pose, placement, stub.face, stub_height)
  }
}

// A slice is small enough to be drawn flat, between the places where its four sides are seen. Its
// top points away from the middle, so that a ring of one rod is symmetric.
fn stamp_on_cushion(pen: Pen, pose: Pose, placement: Placement, sprite: Sprite, lift: F64) {
  middle = placement.spot.at
  up = Point.toward(middle.x.atan2(-middle.y)) * placement.spot.radius
  right = up.turned(tau / 4.0)
  across = (pose.project(middle + right, lift) - pose.project(middle - right, lift)) / 2.0
  down = (pose.project(middle - up, lift) - pose.project(middle + up, lift)) / 2.0
  center = pose.project(middle, lift)
  pen.save()
  pen.transform(across.x, across.y, down.x, down.y, center.x, center.y)
  sprite.stamp(pen)
  pen.restore()
}
