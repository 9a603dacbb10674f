import ./book
import ./helpers { add_rod }

fn red_star() -> Bench {
  solution = recipe.replay(:yellow, [:dip(:red), :pinch(5)]) else panic("the moves can be made")
  level = Level.of("Red star", "", Tools { pots: [:red, :blue], molds: [5, 6] }, solution)
  Bench.for_level(level else panic("the tools are offered"))
}

test "a doubled coat still matches, and costs a move" {
  var bench = red_star()
  expect bench.make(:dip(:red)) and bench.make(:dip(:red))
  expect bench.grade() is none
  expect bench.make(:pinch(5))
  expect bench.spent == 3 and bench.grade() == some(Grade.beaten)
}

test "a tool that isn't offered is refused, and costs nothing" {
  var bench = red_star()
  expect not bench.make(:dip(:green)) and not bench.make(:pinch(8))
  expect bench == red_star()
}

test "an undone move still counts, until the bench starts over" {
  var bench = red_star()
  expect bench.make(:dip(:blue))
  bench.undo()
  bench.undo()
  expect bench.rack.steps() == 0 and bench.spent == 1
  bench.start_over()
  expect bench == red_star()
}

test "a matched rod can't be changed" {
  var bench = red_star()
  expect bench.make(:dip(:red)) and bench.make(:pinch(5))
  expect not bench.make(:dip(:blue))
  bench.undo()
  expect bench.grade() == some(Grade.flawless)
}

test "free work has every tool, and nothing to match" {
  var bench = Bench.free(:blue)
  expect bench.make(:dip(:green)) and bench.make(:bundle(12, 0))
  expect bench.grade() is none
}

// Every other move that the level offers for the rod at this place in its solution.
fn slips(level: Level, place: Size) -> List<Move> {
  rod = level.solution.rods[place]
  right = level.solution.move_for(rod) else return []
  var moves = level.tools.pots.map(color => Move.dip(color))
  moves += level.tools.molds.map(points => Move.pinch(points))
  for petals in level.tools.bundles {
    for heart, other in level.solution.rods[..place] {
      if some(other) != rod.source() { moves.push(:bundle(petals, heart)) }
    }
  }

  moves.filter(move => move != right)
}

test "one wrong coat, count or heart anywhere in a flower is never a match" {
  level = book.levels[each(0..book.levels.size)]
  for wrong in 1..level.solution.rods.size {
    for slip in slips(level, wrong) {
      var bench = Bench.for_level(level)
      for place in 1..level.solution.rods.size {
        // A slip that adds no rod leaves the rack short, so a later heart may not be there.
        expect add_rod(edit bench, level, place, slip: if place == wrong { slip } else { none })
          or bench.rack.rods.size < place
        expect not bench.is_matched() and bench.grade() is none
      }
    }
  }
}

test "without taking up, the right moves in the wrong order are never a match" {
  level = book.levels[each(0..16)]
  for step in 1..level.fewest_moves() {
    var bench = Bench.for_level(level), moves = copy level.solution.moves()
    moves.swap(step - 1, step)
    for move in moves { _ = bench.make(move) }
    expect not bench.is_matched()
  }
}

test "taking up is free, and is refused for a rod that isn't there or where it isn't offered" {
  var free = Bench.free(:yellow), flower = red_star()
  expect free.take_up(:fresh(:white)) and free.take_up(:rod(0)) and not free.take_up(:rod(2))
  expect free.spent == 0 and free.is_unfinished() and free.can_bundle(6)
  expect flower.make(:dip(:red))
  expect not flower.take_up(:rod(0)) and not flower.take_up(:fresh(:blue))
}

test "plain rods never take the place of a cleared rack, and choosing a core doesn't lose them" {
  var bench = Bench.free(:yellow)
  expect bench.make(:pinch(5)) and bench.take_up(:fresh(:white)) and bench.take_up(:rod(0))
  design = copy bench.rack
  bench.start_over()
  expect bench.take_up(:fresh(:blue))
  bench.choose_core(:red)
  expect bench.rack.rods == [:plain(:yellow), :plain(:blue)]
  bench.start_over()
  bench.undo()
  expect bench.rack == design
}
