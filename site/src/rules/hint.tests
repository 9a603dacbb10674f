import ./bench { Bench }
import ./book
import ./level { all_tools }

// Any move at all, with few enough choices that many are right.
type Slip = pot(u8) | mold(u8) | bundle(u8, u8)

fn move_of(slip: Slip) -> Move {
  match slip {
    :pot(pick) => :dip(all_tools.pots[pick % 8])
    :mold(pick) => :pinch(all_tools.molds[pick % 5])
    :bundle(pick, heart) => :bundle(all_tools.bundles[pick % 5], heart % 6)
  }
}

test "following the hints reaches the target, from any mess" (
  pick: u8,
  right: u8,
  slips: List<Slip>,
) {
  level = book.levels[pick % book.levels.size]
  var bench = Bench.for_level(level)
  for move in level.solution.moves[..right % level.fewest_moves()] { expect bench.make(move) }
  for slip in slips { _ = bench.make(move_of(slip)) }
  for _ in 0..30 {
    bench.buy_hint()
    match bench.hint() else break {
      :make(move) => expect bench.make(move)
      :go_back(_) => bench.undo()
    }
  }

  expect bench.is_matched()
}
