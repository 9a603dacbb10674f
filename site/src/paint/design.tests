test "Rearrange turns through the first 48 rods, and never brings in a later one" {
  var rods = List<Rod>()
  for color in Color.all {
    for points in 4..=12 { rods.push(:pinched(:plain(color), points)) }
  }

  expect Design {}.arrange(rods) == rods[..48]
  expect Design { shift: 50 }.arrange(rods) == rods[2..48] + rods[..2]
  expect Design { shift: 4 }.arrange(rods[..3]) == [rods[1], rods[2], rods[0]]
  expect Design { shift: 1 }.arrange([]).is_empty()
}
