// Whole attempts at a level, which are here to be proved. The page never runs them. Each uses only
// the calls that the page makes, and its claims hold for every level that could be built.
import ./bench { Bench }
import ./glass { Color }
import ./level { Level }
import ./rod { Rod }
import ./shelf { Shelf }

// The count can always be beaten, since the bench can make the solution's rods one by one.
pub fn play_the_solution(level: Level) -> Bench {
  claim never panics except ["deep values"]
  claim result.grade() == some(:flawless) and result.spent < level.count_to_beat()

  var bench = Bench.for_level(level)
  for place in 1..level.solution.rods.size {
    invariant bench.level == some(level) and bench.spent == bench.rack.steps()
    invariant bench.rack.rods == level.solution.rods[..place]

    if not add(edit bench, level.solution.rods[place]) { panic("the bench takes each rod") }
  }

  bench
}

fn add(edit bench: Bench, rod: Rod) -> Bool {
  if rod is :plain(color) { return bench.take_up(:fresh(color)) }
  source = bench.rack.rods.find(rod.source() else return false) else return false
  if source != bench.rack.held and not bench.take_up(:rod(source)) { return false }
  bench.make(bench.rack.move_for(rod) else return false)
}

// No design is lost to Start over at the free bench, even if the player tries other cores, and
// leaves before pressing Undo.
pub fn start_over_by_mistake(design: Bench, cores: [Color], edit shelf: Shelf) -> Bench? {
  require design.level is none and design.rack.steps() > 0
  claim result is some(bench) and bench.rack == design.rack

  var bench = design
  bench.start_over()
  for core in cores { bench.choose_core(core) }
  shelf.put(bench)
  bench = try shelf.bench_for(none)
  bench.undo()
  bench
}

// Doing as each hint says reaches the target from any mess, and takes 14 hints at most.
pub fn follow_the_hints(take mess: Bench) -> Bench {
  require mess.level is not none
  claim result.is_matched() and result.level == old mess.level

  var bench = mess
  for _ in 0..14 {
    if not bench.is_matched() { follow_a_hint(edit bench) }
  }

  bench
}

// One hint goes through any undoing, and at most two rods to take up, as far as its move.
fn follow_a_hint(edit bench: Bench) {
  bench.buy_hint()
  while bench.hint() is some(:go_back(_)) { bench.undo() }
  if bench.hint() is some(:take_up(heart)) { _ = bench.take_up(heart) }
  if bench.hint() is some(:take_up(petal)) { _ = bench.take_up(petal) }
  if bench.hint() is some(:make(move)) { _ = bench.make(move) }
}
