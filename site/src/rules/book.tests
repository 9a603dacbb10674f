import codec
import sha256
import ./bench { Bench }
import ./helpers { add_rod }

test "each level can be finished at the bench, in the fewest moves" {
  level = levels[each(0..levels.size)]
  var bench = Bench.for_level(level)
  for place in 1..level.solution.rods.size { expect add_rod(edit bench, level, place) }
  expect bench.grade()?.stars == some(3)
}

test "no two levels share a name or a target" {
  expect levels.size == 18
  expect Set.of(levels.map(level => level.name)).size == 18
  expect Set.of(levels.map(level => level.target().description())).size == 18
}

test "no target has a coat that only a seam tells from the glass under it" {
  solution = levels[each(0..levels.size)].solution
  for rod in solution.rods {
    if rod is :coated(inner, color) { expect not inner.shows_outside(color) }
  }
}

test "no level can take a wildflower's score" {
  expect not levels.any(level => level.name.starts_with("Wildflower"))
}

// Players' scores are saved under these names, so a new target needs a new name.
test "each name stands for the target that it always has" {
  expect levels.map(
    level => "{level.name} {codec.hex(sha256.sha256(level.target().description())[..4])}"
  )
    == [
      "Bullseye 0b1fa7fb", "Periwinkle 3987c120", "Daisy 7de69a7f", "Edelweiss 14bde2ce",
      "Forget-me-not c60db800", "Rosetta 2fc62586", "Cherry blossom 663d7e05",
      "Poinsettia 3dc237fe",
      "Sunflower 655c275d", "Hydrangea f87305e4", "Star jasmine b424df7f", "Passionflower cea9255c",
      "Lotus f990e0aa", "Rose window 5218f748", "Queen Anne's lace 0999a302", "Millefiori 8cf0eeaa",
      "Marguerite 391c7f40", "Columbine 5e329774",
    ]
}
