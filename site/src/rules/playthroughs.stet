// Whole attempts at a level, which are here to be proved. The page never runs them. Each uses only
// the calls that the page makes, and its claims hold for every level that could be built.
import ./bench { Bench }
import ./level { Level }

// The count can always be beaten, since the bench takes the solution's moves one by one.
pub fn play_the_solution(level: Level) -> Bench {
  claim never panics except ["deep values"]
  claim result.grade() == some(:flawless) and result.spent < level.count_to_beat()

  var bench = Bench.for_level(level)
  for step, move in level.solution.moves {
    invariant bench.level == some(level) and bench.spent == step
    invariant bench.rack.moves == level.solution.moves[..step]

    if not bench.make(move) { panic("the bench takes each move of the solution") }
  }

  bench
}
