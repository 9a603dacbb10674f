test "every rod has a seat, and no seat is for a rod that isn't there" {
  pattern = each(Pattern.all)
  for count in 0..=most_rods {
    seated = Set.of(seats(pattern, count).map(seat => seat.rod))
    expect seated.size == count
    for rod in seated { expect rod < count }
  }
}

test "slices lie on the disc, and don't overlap" {
  spots = seats(each(Pattern.all), 1).map(seat => seat.spot)
  for at, spot in spots {
    expect spot.at.length() + spot.radius <= 1.0
    for other in spots[..at] {
      expect (spot.at - other.at).length() > spot.radius + other.radius - 0.000001
    }
  }
}

test "with few rods, each ring is of one rod" {
  rods = seats(:rings, 3).map(seat => seat.rod)
  expect [0, 1, 8, 9, 20, 21, 38, 39, 62].map(at => rods[at]) == [0, 1, 1, 2, 2, 0, 0, 1, 1]
}
