test "every rod has a spot, and no spot is for a rod that isn't there" {
  pattern = each(Pattern.all)
  for count in 0..=most_seats {
    shown = Set.of(placements(pattern, count).map(placement => placement.rod))
    expect shown.size == count
    for rod in shown { expect rod < count }
  }
}

test "slices lie on the disc, and don't overlap" {
  spots = placements(each(Pattern.all), 1).map(placement => placement.spot)
  for at, spot in spots {
    expect spot.at.length() + spot.radius <= 1.0
    for other in spots[..at] {
      expect (spot.at - other.at).length() > spot.radius + other.radius - 0.000001
    }
  }
}

test "with few rods, each ring is of one rod" {
  rods = placements(:rings, 3).map(placement => placement.rod)
  expect [0, 1, 8, 9, 20, 21, 38, 39, 62].map(at => rods[at]) == [0, 1, 1, 2, 2, 0, 0, 1, 1]
}
