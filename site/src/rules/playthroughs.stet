// Whole attempts at a level, which are here to be proved. The page never runs them. Each uses only
// the calls that the page makes, and its claims hold for every level that could be built.
import ./bench { Bench }
import ./glass { Color }
import ./level { Level }
import ./shelf { Shelf }

// The count can always be beaten, since the bench takes the solution's moves one by one.
pub fn play_the_solution(level: Level) -> Bench {
  claim never panics except ["deep values"]
  claim result.grade() == some(:flawless) and result.spent < level.count_to_beat()

  var bench = Bench.for_level(level)
  for step, move in level.solution.moves() {
    invariant bench.level == some(level) and bench.spent == step
    invariant bench.rack.rods == level.solution.rods[..step + 1]

    if not bench.make(move) { panic("the bench takes each move of the solution") }
  }

  bench
}

// No design is lost to Start over at the free bench, even if the player tries other cores, and
// leaves before pressing Undo.
pub fn start_over_by_mistake(design: Bench, cores: [Color], edit shelf: Shelf) -> Bench? {
  require design.level is none and design.rack.steps() > 0
  claim result is some(bench) and bench.rack == design.rack

  var bench = design
  bench.start_over()
  for core in cores { bench.choose_core(core) }
  shelf.put(bench)
  bench = try shelf.bench_for(none)
  bench.undo()
  bench
}

// Doing as each hint says reaches the target from any mess. It takes 28 hints at most, which is 14
// steps back and 14 forward.
pub fn follow_the_hints(take mess: Bench) -> Bench {
  require mess.level is not none
  claim result.is_matched() and result.level == old mess.level

  var bench = mess
  for round in 0..28 {
    invariant bench.is_matched() or steps_to_go(bench) <= 28 - round

    if not bench.is_matched() { follow_a_hint(edit bench) }
  }

  bench
}

fn follow_a_hint(edit bench: Bench) {
  proved require bench.level is not none and not bench.is_matched()
  claim bench.level == old bench.level
  claim steps_to_go(bench) < steps_to_go(old bench)

  bench.buy_hint()
  spec before = bench
  match bench.hint() else return {
    :make(move) => _ = bench.make(move)
    :go_back(_) => {
      // Only a wrong rod is undone, so no progress is lost.
      prove not is_on_course(before)
      bench.undo()
    }
  }
}

spec fn is_on_course(bench: Bench) -> Bool {
  bench.level is some(level)
    and bench.rack.steps() <= level.fewest_moves()
    and bench.rack.in_hand() == level.solution.rods[bench.rack.steps()]
}

// A wrong rod may have to be undone all the way.
spec fn steps_to_go(bench: Bench) -> Int {
  (steps, fewest) = (bench.rack.steps(), bench.level?.fewest_moves() else 0)
  if is_on_course(bench) { fewest - steps } else { steps + fewest }
}
