// Whole attempts at a level, which are here to be proved. The page never runs them. Each uses only
// the calls that the page makes, and its claims hold for every level that could be built.
import ./bench { Bench }
import ./glass { Color }
import ./hint { can_reach, next_part }
import ./level { Level }
import ./rack { Pick, Rack, is_made_from }
import ./rod { Rod, is_in }
import ./shelf { Shelf }

// The count can always be beaten, since the bench can make the solution's rods one by one.
pub fn play_the_solution(level: Level) -> Bench {
  claim never panics except ["deep values"]
  claim result.grade() == some(:flawless) and result.spent < level.count_to_beat()

  var bench = Bench.for_level(level)
  for place in 1..level.solution.rods.size {
    invariant bench.level == some(level) and bench.spent == bench.rack.steps()
    invariant bench.rack.rods == level.solution.rods[..place]

    rod = level.solution.rods[place]
    prove is_made_from(bench.rack.rods, rod) and not bench.rack.rods.has(rod)
    proof the_target_comes_last(level)
    prove not bench.is_matched() and bench.tools() == level.tools
    if rod is :plain(color) {
      add_fresh_rod(edit bench, color)
    } else {
      prove bench.rack.steps() < level.solution.steps()
      take_up_source(edit bench, rod)
      add_part(edit bench, rod)
    }
  }

  bench
}

fn add_fresh_rod(edit bench: Bench, color: Color) {
  proved require bench.can_take_up(:fresh(color)) and not bench.rack.rods.has(:plain(color))
  claim never panics except ["deep values"]
  claim bench.level == old bench.level and bench.spent == old bench.spent
  claim bench.rack.rods == old bench.rack.rods + [Rod.plain(color)]

  _ = bench.take_up(:fresh(color))
}

fn take_up_source(edit bench: Bench, part: Rod) {
  proved require part.is_worked() and is_made_from(bench.rack.rods, part) and not bench.is_matched()
  proved require bench.tools().takes_up or part.source() == some(bench.rack.in_hand())
  claim never panics except ["deep values"]
  claim bench.level == old bench.level and bench.spent == old bench.spent
  claim bench.rack.rods == old bench.rack.rods and part.source() == some(bench.rack.in_hand())

  _ = bench.take_up(:rod(bench.rack.place_of(part.source() else return)))
}

fn add_part(edit bench: Bench, part: Rod) {
  proved require part.source() == some(bench.rack.in_hand()) and not bench.is_matched()
  proved require is_made_from(bench.rack.rods, part) and not bench.rack.rods.has(part)
  proved require bench.tools().can_finish(part) and bench.spent < 14
  claim never panics except ["deep values"]
  claim bench.level == old bench.level and bench.spent == old bench.spent + 1
  claim bench.rack.rods == old bench.rack.rods + [part]

  _ = bench.make(bench.rack.move_for(part) else return)
}

proof fn the_target_comes_last(level: Level) {
  claim level.solution.held == level.solution.newest()

  parts_come_first(
    level.solution,
    level.solution.in_hand(),
    level.solution.rods[level.solution.newest()],
  )
}

proof fn parts_come_first(rack: Rack, whole: Rod, part: Rod) {
  require rack.rods.has(whole) and is_in(part, whole)
  claim rack.rods[..rack.place_of(whole) + 1].has(part)

  match whole {
    :plain(_) => {}
    :coated(inner, _) | :pinched(inner, _) => if is_in(part, inner) {
      parts_come_first(rack, inner, part)
    }
    :bundled(petal, _, heart) => {
      if is_in(part, petal) { parts_come_first(rack, petal, part) }
      if is_in(part, heart) { parts_come_first(rack, heart, part) }
    }
  }
}

// No design is lost to Start over at the free bench, even if the player tries other cores, takes up
// fresh rods, and leaves before pressing Undo.
pub fn start_over_by_mistake(
  design: Bench,
  cores: [Color],
  picks: [Pick],
  edit shelf: Shelf,
) -> Bench? {
  require design.level is none and design.rack.steps() > 0
  claim result is some(bench) and bench.rack == design.rack

  var bench = design
  bench.start_over()
  for core in cores { bench.choose_core(core) }
  for pick in picks { _ = bench.take_up(pick) }
  shelf.put(bench)
  bench = try shelf.bench_for(none)
  bench.undo()
  bench
}

// Doing as each hint says reaches the target from any mess, and takes 14 hints at most.
pub fn follow_the_hints(take mess: Bench) -> Bench {
  require mess.level is not none
  claim terminates
  claim result.is_matched() and result.level == old mess.level

  var bench = mess
  for round in 0..14 {
    invariant bench.is_matched() or 0 < hints_to_go(bench) <= 14 - round

    if not bench.is_matched() { follow_a_hint(edit bench) }
  }

  bench
}

// One hint goes through any undoing, and at most two rods to take up, as far as its move.
fn follow_a_hint(edit bench: Bench) {
  proved require bench.level is not none and not bench.is_matched()
  claim bench.level == old bench.level
    and bench.spent == old bench.spent + (if (old bench).can_buy_hint() { 2 } else { 1 })
  claim hints_to_go(bench) < hints_to_go(old bench)

  bench.buy_hint()
  make_room(edit bench)
  take_up_for_the_hint(edit bench)
  make_the_part(edit bench)
}

fn make_room(edit bench: Bench) {
  proved require bench.hint() is not none
  claim bench.level == old bench.level and bench.spent == old bench.spent
  claim bench.hint() is some(hint) and hint is not :go_back(_)
  claim is_on_course(bench) and hints_to_go(bench) <= hints_to_go(old bench)

  while bench.hint() is some(:go_back(_)) {
    invariant bench.level == old bench.level
      and bench.spent == old bench.spent
      and bench.hint() is not none
    invariant bench == old bench or not is_on_course(old bench)
    decreases (bench.rack.rods.size, bench.rack.newest() - bench.rack.held)

    bench.undo()
  }
}

fn take_up_for_the_hint(edit bench: Bench) {
  proved require bench.hint() is not none and is_on_course(bench)
  claim bench.level == old bench.level and bench.spent == old bench.spent
  claim bench.hint() is some(:make(_))
  claim is_on_course(bench) and hints_to_go(bench) == hints_to_go(old bench)

  take_up_one(edit bench)
  take_up_one(edit bench)
}

// Taking up leaves the hint's part as it was, and brings its move one press nearer.
fn take_up_one(edit bench: Bench) {
  proved require bench.hint() is not none and is_on_course(bench)
  claim bench.level == old bench.level
    and bench.spent == old bench.spent
    and bench.hint() is not none
  claim is_on_course(bench) and hints_to_go(bench) == hints_to_go(old bench)
  claim rods_to_take_up(bench) <= max(0, rods_to_take_up(old bench) - 1)

  spec before = bench
  if bench.hint() is some(:take_up(pick)) { _ = bench.take_up(pick) }
  prove every rod: Rod {
    if rod.is_worked() { bench.rack.rods.has(rod) == before.rack.rods.has(rod) }
  }

  prove if bench.level is some(level) {
    next_part(bench.rack, level) == next_part(before.rack, level)
  }
}

// The move makes one missing part, so the rest still fit.
fn make_the_part(edit bench: Bench) {
  proved require bench.hint() is some(:make(_)) and is_on_course(bench)
  claim bench.level == old bench.level and bench.spent == old bench.spent + 1
  claim hints_to_go(bench) == hints_to_go(old bench) - 1

  spec before = bench
  if bench.hint() is some(:make(move)) { _ = bench.make(move) }
  proof if bench.level is some(level) {
    part = next_part(before.rack, level)
    prove bench.rack.in_hand() == part
    prove bench.rack.rods == before.rack.rods + [part]
    count_differs_at(
      level.solution.rods,
      level.solution.place_of(part),
      rod => rod.is_worked() and not before.rack.rods.has(rod),
      rod => rod.is_worked() and not bench.rack.rods.has(rod),
    )
  }
}

spec fn is_on_course(bench: Bench) -> Bool {
  bench.level is some(level) and can_reach(bench.rack.rods, level)
}

// Making room may undo every part.
spec fn hints_to_go(bench: Bench) -> Int {
  level = bench.level else return 0
  if not is_on_course(bench) { return 14 }
  level.solution.rods.count(rod => rod.is_worked() and not bench.rack.rods.has(rod))
}

spec fn rods_to_take_up(bench: Bench) -> Int {
  level = bench.level else return 0
  if bench.is_matched() { return 0 }
  part = next_part(bench.rack, level)
  if part is :bundled(_, _, heart) and not bench.rack.rods.has(heart) { return 2 }
  if part.source() == some(bench.rack.in_hand()) { 0 } else { 1 }
}
