fn red_star() -> Bench {
  solution = Rack.replay(:yellow, [:dip(:red), :pinch(5)]) else panic("the moves can be made")
  level = Level.of("Red star", "", Tools { pots: [:red, :blue], molds: [5, 6] }, solution)
  Bench.for_level(level else panic("the tools are offered"))
}

test "a doubled coat still matches, and costs a move" {
  var bench = red_star()
  expect bench.make(:dip(:red)) and bench.make(:dip(:red))
  expect bench.grade() is none
  expect bench.make(:pinch(5))
  expect bench.spent == 3 and bench.grade() == some(Grade.beaten)
}

test "a tool that isn't offered is refused, and costs nothing" {
  var bench = red_star()
  expect not bench.make(:dip(:green)) and not bench.make(:pinch(8))
  expect bench == red_star()
}

test "an undone move still counts, until the bench starts over" {
  var bench = red_star()
  expect bench.make(:dip(:blue))
  bench.undo()
  bench.undo()
  expect bench.rack.steps() == 0 and bench.spent == 1
  bench.start_over()
  expect bench == red_star()
}

test "a matched rod can't be changed" {
  var bench = red_star()
  expect bench.make(:dip(:red)) and bench.make(:pinch(5))
  expect not bench.make(:dip(:blue))
  bench.undo()
  expect bench.grade() == some(Grade.flawless)
}

test "free work has every tool, and nothing to match" {
  var bench = Bench.free(:blue)
  expect bench.make(:dip(:green)) and bench.make(:bundle(12, 0))
  expect bench.grade() is none
}
