// A level is a target, and the tools to make it with.
import ./glass { Color }
import ./rack { Move, Rack, a_rack_holds_every_part }
import ./rod { Count, Rod, is_in }

must only panic explicitly

// The pots to dip in, the star molds to pinch with, and the sizes of bundle. `takes_up` is whether
// the player may take up another rod.
pub data Tools {
  pots: List<Color>,
  molds: List<Count> = [],
  bundles: List<Count> = [],
  takes_up: Bool = false,
}

pub const all_but_taking_up = Tools {
  pots: Color.all,
  molds: [4, 5, 6, 8, 12],
  bundles: [4, 5, 6, 8, 12],
}

pub const all_tools = Tools { ..all_but_taking_up, takes_up: true }

pub fn Tools.offer(self, move: Move) -> Bool {
  claim result
    == (@pots.any(color => move == :dip(color))
      or @molds.any(points => move == :pinch(points))
      or (move is :bundle(petals, _) and @bundles.has(petals)))

  match move {
    :dip(color) => @pots.has(color)
    :pinch(points) => @molds.has(points)
    :bundle(petals, _) => @bundles.has(petals)
  }
}

// Whether there's a tool for the last thing that was done to the rod, or a pot for a plain one.
// No tool bundles a rod around itself.
pub fn Tools.can_finish(self, rod: Rod) -> Bool {
  match rod {
    :plain(color) | :coated(_, color) => @pots.has(color)
    :pinched(_, points) => @molds.has(points)
    :bundled(petal, petals, heart) => @bundles.has(petals) and petal != heart
  }
}

// Whether these tools could have filled the rack, from its first rod.
pub fn Tools.can_fill(self, rack: Rack) -> Bool {
  (@takes_up or rack.is_straight())
    and every place in 1..rack.rods.size { @can_finish(rack.rods[place]) }
}

// A target is never written down by itself. It's whatever the solution makes.
pub type Level {
  pub readonly name: Text,
  pub readonly note: Text,
  pub readonly tools: Tools,
  pub readonly solution: Rack,
}
  // Every target is made using only the tools offered in its level.
  claim @tools.can_fill(@solution)
  claim @solution.steps() > 0
  // The solution has no spares, so its steps are the target's parts.
  claim every rod in @solution.rods { is_in(rod, @solution.in_hand()) }

// Returns none if the solution needs a tool that isn't offered, has a spare, or has nothing to do.
pub fn Level.of(name: Str, note: Str, tools: Tools, solution: Rack) -> Level? {
  claim (result is not none)
    == (solution.steps() > 0
      and tools.can_fill(solution)
      and solution.rods.all(rod => is_in(rod, solution.in_hand())))
  claim if result is some(level) {
    level.name == name and level.tools == tools and level.solution == solution
  }

  if solution.steps() == 0 or not tools.can_fill(solution) { return none }
  if not solution.rods.all(rod => solution.in_hand().contains(rod)) { return none }
  Level { name, note, tools, solution }
}

pub fn Level.target(self) -> read Rod { @solution.in_hand() }

pub fn Level.fewest_moves(self) -> Size { @solution.steps() }

// Someone who makes one slip can still beat this, and so can someone who makes two in a long level.
pub fn Level.count_to_beat(self) -> Int {
  claim if @solution.steps() <= 6 { result == @solution.steps() + 2 }
  claim if @solution.steps() >= 7 { result == @solution.steps() + 3 }

  @fewest_moves() + (if @fewest_moves() < 7 { 2 } else { 3 })
}

pub table Grade | stars: Int | praise: Str {
  matched       | 1          | "Matched"
  beaten        | 2          | "You beat the count"
  flawless      | 3          | "Flawless"
}

pub fn Level.grade(self, moves: Int) -> Grade {
  claim result.stars == stars_earned(self, moves)
  claim (result == :matched) == (moves >= @count_to_beat())
  claim (result == :flawless) == (moves <= @solution.steps())

  if moves <= @fewest_moves() { return :flawless }
  if moves < @count_to_beat() { :beaten } else { :matched }
}

// A match earns one star, beating the count earns another, and the fewest moves earn a third.
pub spec fn stars_earned(level: Level, moves: Int) -> Int {
  1
    + (if moves < level.count_to_beat() { 1 } else { 0 })
    + (if moves <= level.solution.steps() { 1 } else { 0 })
}

// The fewest moves is the number of different worked rods in the target's record.
pub proof fn the_fewest_moves_are_the_parts(level: Level, parts: [Rod]) {
  require parts.all_distinct(part => part)
  require every rod: Rod {
    parts.has(rod) == (rod is not :plain(_) and is_in(rod, level.target()))
  }

  claim level.fewest_moves() == parts.size

  worked = level.solution.rods.filter(rod => rod.is_worked())
  prove every part in parts { worked.has(part) } by {
    a_rack_holds_every_part(level.solution, part, level.target())
  }

  pigeonhole(parts, part => part, worked)
  pigeonhole(worked, part => part, parts)
}

// However the target was made, each of its parts took a step.
pub proof fn the_target_takes_every_step(level: Level, rack: Rack) {
  require rack.rods.has(level.target())
  claim rack.steps() >= level.fewest_moves()

  parts = level.solution.rods.filter(rod => rod.is_worked())
  worked = rack.rods.filter(rod => rod.is_worked())
  prove every part in parts { worked.has(part) } by {
    a_rack_holds_every_part(rack, part, level.target())
  }

  pigeonhole(parts, part => part, worked)
}

// Nobody loses a star by taking fewer moves.
pub proof fn fewer_moves_never_earn_less(level: Level, fewer: Int, more: Int) {
  claim if fewer <= more { level.grade(fewer).stars >= level.grade(more).stars }
}

// This reads the finished rod and not its moves, so it doesn't depend on `Tools.can_fill` being
// right.
spec fn needs_only(rod: Rod, tools: Tools, core: Color) -> Bool {
  match rod {
    :plain(color) => color == core or (tools.takes_up and tools.pots.has(color))
    :coated(inner, color) => tools.pots.has(color) and needs_only(inner, tools, core)
    :pinched(inner, points) => tools.molds.has(points) and needs_only(inner, tools, core)
    :bundled(petal, petals, heart) => tools.bundles.has(petals)
      and needs_only(petal, tools, core)
      and needs_only(heart, tools, core)
  }
}

// No target shows a core, a coat, a star or a bundle that its level has no tool for.
pub proof fn no_target_needs_a_missing_tool(level: Level) {
  claim needs_only(level.target(), level.tools, level.solution.core)

  no_sample_needs_a_missing_tool(level, level.target())
}

proof fn no_sample_needs_a_missing_tool(level: Level, rod: Rod) {
  require level.solution.rods.has(rod)
  claim needs_only(rod, level.tools, level.solution.core)

  match rod {
    :plain(_) => {}
    :coated(inner, _) | :pinched(inner, _) => no_sample_needs_a_missing_tool(level, inner)
    :bundled(petal, _, heart) => {
      no_sample_needs_a_missing_tool(level, petal)
      no_sample_needs_a_missing_tool(level, heart)
    }
  }
}
