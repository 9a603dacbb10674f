import ./point { Point }

test "a star has as many tips as it has points, and they reach the rim" {
  points: Count = each(4..=12)
  reach = star(points, points * 20)
  var tips = List<Int>()
  for at, length in reach {
    (before, after) = (reach[(at - 1).floor_mod(reach.size)], reach[(at + 1) % reach.size])
    if length > max(before, after) { tips.push(at) }
  }

  expect tips.size == points
  expect tips.all(at => reach[at].is_near(1.0, 0.001))
  expect reach.all(length => 0.5 < length < 1.001)
}

test "a petal stays inside the rim, and clear of the heart and of its neighbors" {
  petals: Count = each(4..=12)
  for at, reach in petal(petals, 120) {
    edge = Point { y: -petal_distance(petals) } + Point.toward(tau * F64(at) / 120.0) * reach
    expect heart_radius(petals) <= edge.length() <= 1.0
    expect edge.x.abs().atan2(-edge.y) <= pi / F64(petals)
  }
}
