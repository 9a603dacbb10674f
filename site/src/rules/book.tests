import ./bench { Bench }

test "each level can be finished at the bench, in the fewest moves" {
  level = levels[each(0..levels.size)]
  var bench = Bench.for_level(level)
  for move in level.solution.moves { expect bench.make(move) }
  expect bench.grade()?.stars == some(3)
}

test "no two levels share a name or a target" {
  expect levels.size == 16
  expect Set.of(levels.map(level => level.name)).size == 16
  expect Set.of(levels.map(level => level.target().description())).size == 16
}

test "no target has a coat that only a seam tells from the glass under it" {
  solution = levels[each(0..levels.size)].solution
  for step, move in solution.moves {
    if move is :dip(color) { expect not solution.rods[step].shows_outside(color) }
  }
}
