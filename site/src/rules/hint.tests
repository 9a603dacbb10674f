import ./bench { Bench }
import ./book
import ./helpers { add_rod }
import ./level { Tools, all_tools }
import ./recipe

// Anything at all, with few enough choices that many are right.
type Slip = pot(u8) | mold(u8) | bundle(u8, u8) | rod(u8) | fresh(u8)

fn try_slip(edit bench: Bench, slip: Slip) -> Bool {
  match slip {
    :pot(pick) => bench.make(:dip(all_tools.pots[pick % 8]))
    :mold(pick) => bench.make(:pinch(all_tools.molds[pick % 5]))
    :bundle(pick, heart) => bench.make(:bundle(all_tools.bundles[pick % 5], heart % 6))
    :rod(place) => bench.take_up(:rod(place % 6))
    :fresh(pick) => bench.take_up(:fresh(all_tools.pots[pick % 8]))
  }
}

test "following the hints reaches the target, from any mess" (
  pick: u8,
  right: u8,
  slips: List<Slip>,
) {
  level = book.levels[pick % book.levels.size]
  var bench = Bench.for_level(level)
  for place in 1..=right % level.solution.newest() { expect add_rod(edit bench, level, place) }
  for slip in slips { _ = try_slip(edit bench, slip) }

  // Each of 22 rods may take two presses to undo, and each of 14 parts three to make.
  for _ in 0..if level.tools.takes_up { 86 } else { 30 } {
    bench.buy_hint()
    match bench.hint() else break {
      :make(move) => expect bench.make(move)
      :take_up(rod) => expect bench.take_up(rod)
      :go_back(_) => bench.undo()
    }
  }

  expect bench.is_matched()
}

fn daisy_after(moves: [Move]) -> Bench {
  var bench = Bench.for_level(book.levels[2])
  for move in moves {
    if not bench.make(move) { panic("the test's moves are allowed") }
  }

  bench
}

test "a hint is paid for once, lasts through Undo, and ends with the next move" {
  var bench = daisy_after([:dip(:white), :bundle(6, 0), :dip(:green)])
  expect bench.hint() is none
  bench.buy_hint()
  bench.buy_hint()
  expect bench.spent == 4 and bench.hint() == some(Hint.go_back(1))
  bench.undo()
  bench.undo()
  expect bench.spent == 4 and bench.hint() == some(Hint.make(:bundle(8, 0)))
  expect bench.make(:dip(:white)) and bench.hint() is none
}

test "a hint costs the third star, and there's none for a matched rod or for free work" {
  var bench = daisy_after([:dip(:white), :bundle(8, 0)]), free = Bench.free(:red)
  bench.buy_hint()
  expect bench.make(:dip(:green))
  bench.buy_hint()
  expect bench.spent == 4 and bench.hint() is none and bench.grade()?.stars == some(2)
  free.buy_hint()
  expect free == Bench.free(:red)
}

// Neither this flower's heart nor its petal is on a new rack.
fn bench_for_two_fresh_rods() -> Bench {
  solution = recipe.replay(:yellow, [:fresh(:red), :fresh(:white), :bundle(6, 1), :bundle(6, 0)])
  tools = Tools { pots: [:white, :red, :blue], bundles: [6], takes_up: true }
  level = Level.of("Test", "", tools, solution else panic("the moves can be made"))
  Bench.for_level(level else panic("the tools are offered"))
}

test "one hint names a fresh heart, then the petal, and then the move" {
  var bench = bench_for_two_fresh_rods()
  bench.buy_hint()
  expect bench.hint() == some(Hint.take_up(:fresh(:red)))
  expect bench.take_up(:fresh(:red)) and bench.hint() == some(Hint.take_up(:fresh(:white)))
  expect bench.take_up(:fresh(:white)) and bench.hint() == some(Hint.make(:bundle(6, 1)))
  expect bench.take_up(:rod(0)) and bench.hint() == some(Hint.take_up(:rod(2)))
  expect bench.spent == 1
}

test "a hint only undoes the spares that leave no room, and keeps the plain rods before them" {
  var bench = bench_for_two_fresh_rods()
  for _ in 0..6 { expect bench.make(:dip(:red)) and bench.make(:dip(:blue)) }
  expect bench.take_up(:fresh(:blue)) and bench.make(:dip(:red)) and bench.take_up(:rod(0))
  bench.buy_hint()
  expect bench.hint() == some(Hint.go_back(13))
  bench.undo()
  bench.undo()
  expect bench.rack.rods.size == 14 and bench.hint() == some(Hint.take_up(:fresh(:red)))
}
