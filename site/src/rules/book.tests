import codec
import sha256
import ./bench { Bench }
import ./helpers { add_rod }
import ./rod { Rod }

test "each level can be finished at the bench, in the fewest moves" {
  level = levels[each(0..levels.size)]
  var bench = Bench.for_level(level)
  for place in 1..level.solution.rods.size { expect add_rod(edit bench, level, place) }
  expect bench.grade()?.stars == some(3)
}

test "no two levels share a name or a target" {
  expect levels.size == 24
  expect Set.of(levels.map(level => level.name)).size == 24
  expect Set.of(levels.map(level => level.target().description())).size == 24
}

test "no target has a coat that only a seam tells from the glass under it" {
  solution = levels[each(0..levels.size)].solution
  for rod in solution.rods {
    if rod is :coated(inner, color) { expect not inner.shows_outside(color) }
  }
}

test "no level can take a wildflower's score" {
  expect not levels.any(level => level.name.starts_with("Wildflower"))
}

// Players' scores are saved under these names, so a new target needs a new name.
test "each name stands for the target that it always has" {
  expect levels.map(
    level => "{level.name} {codec.hex(sha256.sha256(level.target().description())[..4])}"
  )
    == [
      "Bullseye 0b1fa7fb", "Periwinkle 3987c120", "Daisy 7de69a7f", "Edelweiss 14bde2ce",
      "Forget-me-not c60db800", "Rosetta 2fc62586", "Cherry blossom 663d7e05",
      "Poinsettia 3dc237fe",
      "Sunflower 655c275d", "Hydrangea f87305e4", "Star jasmine b424df7f", "Passionflower cea9255c",
      "Lotus f990e0aa", "Rose window 5218f748", "Queen Anne's lace 0999a302", "Millefiori 8cf0eeaa",
      "Marguerite 391c7f40", "Columbine 5e329774",
      "Anemone 2ee27b9a", "Dahlia f87539be", "Borage 6c0ef7e1", "Water lily 13392572",
      "Primrose posy 3090f466", "Bouquet 647b0419",
    ]
}

// The different rods in a record, read from the record alone.
fn rods_in(rod: Rod) -> List<Rod> {
  inside: List<Rod> = match rod {
    :plain(_) => []
    :coated(inner, _) | :pinched(inner, _) => rods_in(inner)
    :bundled(petal, _, heart) => rods_in(petal) + rods_in(heart)
  }

  Set.of(inside + [rod]).keys()
}

fn parts_of(rod: Rod) -> List<Rod> { rods_in(rod).filter(part => part is not :plain(_)) }

// The rods that a single line of moves would go through on its way to this one.
fn past_of(rod: Rod) -> List<Rod> {
  source = rod.source() else return []
  past_of(source) + [source]
}

// Whether the target has a bundle whose petal and heart pass the test.
fn has_bundle(level: Level, passes: fn(Rod, Rod) -> Bool) -> Bool {
  rods_in(level.target()).any(rod => rod is :bundled(petal, _, heart) and passes(petal, heart))
}

test "only flowers 17 to 24 offer taking up, and none of them can be made without it" {
  for number, level in levels {
    expect level.tools.takes_up == (number >= 16)
    expect has_bundle(level, (petal, heart) => not past_of(petal).has(heart)) == (number >= 16)
    expect level.fewest_moves() == parts_of(level.target()).size
  }
}

test "the last six grow steadily harder, with shared parts, three cores and bundled hearts" {
  expect levels[16..].map(level => level.fewest_moves()) == [3, 5, 6, 7, 8, 9, 10, 12]
  six = levels[18..]
  expect six.count(
    level => has_bundle(level, (petal, heart) => parts_of(petal).any(part => heart.contains(part)))
  ) >= 3
  expect six.count(level => rods_in(level.target()).count(rod => rod is :plain(_)) == 3) >= 2
  expect six.count(level => has_bundle(level, (_, heart) => heart is :bundled(_, _, _))) >= 2
}
