import ../rules/recipe

// The first of these is the newest.
fn tray_of(rods: [Rod]) -> Tray {
  var tray = Tray {}
  for rod in rods.reversed() {
    :pinched(:plain(color), points) = rod else panic("they're all stars")
    tray.keep_own(recipe.replay(color, [:pinch(points)]) else panic("a pinch can be made"))
  }

  tray
}

test "Rearrange turns through the first 48 rods, and never brings in a later one" {
  var rods = List<Rod>()
  for color in Color.all {
    for points in 4..=12 { rods.push(:pinched(:plain(color), points)) }
  }

  expect Design {}.arrange(tray_of(rods)) == rods[..48]
  expect Design { shift: 50 }.arrange(tray_of(rods)) == rods[2..48] + rods[..2]
  expect Design { shift: 4 }.arrange(tray_of(rods[..3])) == [rods[1], rods[2], rods[0]]
  expect Design { shift: 1 }.arrange(Tray {}).is_empty()
}
