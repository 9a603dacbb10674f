// The proportions of a slice whose radius is 1. They follow from the rod's record alone, so rods
// that match are drawn alike.
import math { pi, tau }
import ../rules/rod { Count, Rod }

// An outline gives a shape's reach from its center at even angles, clockwise from the top.
pub type Outline = List<F64>

// How far a rod shrinks to make room for a coat. A star or a bundle needs less, since the coat also
// runs into its gaps.
pub fn share_under_coat(inner: Rod) -> F64 {
  match inner {
    :plain(_) => 0.48
    :coated(:plain(_) | :coated(_, _), _) => 0.8
    :coated(_, _) => 0.88
    :pinched(_, _) | :bundled(_, _, _) => 0.92
  }
}

pub fn star(points: Count, samples: Size) -> Outline {
  depth = min(0.44, 2.5 / F64(points))
  List.filled_by(samples, at => 1.0 - depth * groove(tau * F64(points * at) / F64(samples)))
}

// A zigzag with softened corners, which is 0 at a star's tip and 1 between two tips.
fn groove(phase: F64) -> F64 {
  sharpness = 0.985
  (1.0 - (sharpness * phase.cos()).asin() / sharpness.asin()) / 2.0
}

// The more petals there are, the larger the heart that they go around.
pub fn heart_radius(petals: Count) -> F64 { 0.19 + 0.025 * F64(petals) }

// How far a petal's center is from the bundle's.
pub fn petal_distance(petals: Count) -> F64 { (1.0 + heart_radius(petals)) / 2.0 }

// The top petal of a bundle. Hot glass spreads like a bubble until it meets the heart, its two
// neighbors and the rim, so the reach is a soft minimum of the distances to those four walls.
pub fn petal(petals: Count, samples: Size) -> Outline {
  center = petal_distance(petals)
  half_wedge = pi / F64(petals)
  to_heart = center - heart_radius(petals)
  to_neighbor = center * half_wedge.sin()
  List.filled_by(samples, at => {
    angle = tau * F64(at) / F64(samples)
    to_rim = (1.0 - (center * angle.sin()).powi(2)).sqrt() - center * angle.cos()
    nearness = [
      0.85 / to_heart,  // This is no wall, but the pull that keeps a bubble round.
      1.0 / to_rim,
      -angle.cos() / to_heart,
      (angle - half_wedge).sin() / to_neighbor,
      (-angle - half_wedge).sin() / to_neighbor,
    ]

    nearness.sum(wall => max(wall, 0.0).powi(6)).pow(-1.0 / 6.0)
  })
}
