// How the cushion inside a paperweight looks through its glass. The glass is a ball of radius 1.
import math { tau }
import ./point { Point }

// `spin` turns the paperweight on the table. `tilt` is 0 from straight above, and grows toward the
// side.
pub data Pose { spin: F64 = 0.0, tilt: F64 = 0.62 }

const most_tilt = 1.15

// The cushion is a squashed ball that sits low in the glass.
const cushion_width = 0.78
const cushion_height = 0.5
const cushion_drop = 0.2

// How far down the cushion's side the slices go, as an angle from its top.
const coverage = 1.5

const magnification = 1.5

pub fn Pose.dragged(self, by: Point) -> Pose {
  Pose { spin: (@spin - by.x).floor_mod(tau), tilt: (@tilt - by.y).clamp(0.0, most_tilt) }
}

// Where a point of the layout's disc is seen, when it's lifted by a share of the cushion's size.
pub fn Pose.project(self, on_disc: Point, lift: F64) -> Point {
  (flat, height) = @on_cushion(on_disc)
  rise = height * cushion_height * (1.0 + lift) - cushion_drop
  wide = flat * (cushion_width * (1.0 + lift))
  through_glass(Point { x: wide.x, y: wide.y * @tilt.cos() - rise * @tilt.sin() })
}

// How squarely the cushion faces the viewer at a point. It's negative round the back.
pub fn Pose.facing(self, on_disc: Point) -> F64 {
  (flat, height) = @on_cushion(on_disc)
  flat.y * @tilt.sin() * cushion_height / cushion_width + height * @tilt.cos()
}

// The edge of the cushion as it's seen, at an angle round the picture.
pub fn Pose.skyline(self, angle: F64) -> Point {
  tall = (cushion_width * @tilt.cos()).hypot(cushion_height * @tilt.sin())
  way = Point.toward(angle)
  through_glass(Point { x: way.x * cushion_width, y: way.y * tall + cushion_drop * @tilt.sin() })
}

// Wraps the disc over a ball of radius 1, and gives the point's place in plan and its height.
fn Pose.on_cushion(self, on_disc: Point) -> (Point, F64) {
  angle = max(on_disc.length() * coverage, 0.000001)
  (on_disc.turned(@spin) * (coverage * angle.sin() / angle), angle.cos())
}

// The glass is a lens. It enlarges the middle, and crowds everything else toward the rim.
fn through_glass(point: Point) -> Point {
  point * (magnification / (1.0 + (magnification.powi(2) - 1.0) * point.length().powi(2)).sqrt())
}
