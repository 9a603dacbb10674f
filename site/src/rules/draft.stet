// A bench as it's saved, and the checks that it has to pass to be read back.
part of bench

import json { Json }
import ./recipe { Origin, Recipe }

// `core`, `origins` and `held` are the rack's Recipe, spread out for the reason given there. The
// fields are in the order of the saved text, where `held` comes last.
pub data Draft {
  core: Color,
  origins: List<Origin>,
  spent: Int,
  has_hint: Bool,
  cleared: Recipe? = none,
  held: Size? = none,
}

pub Draft is Json { origins as "moves" }

fn Draft.recipe(self) -> Recipe { Recipe { core: @core, origins: @origins, held: @held } }

pub fn Bench.draft(self) -> Draft {
  cleared = @cleared.map(rack => recipe.of(rack))
  Recipe { core, origins, held } = recipe.of(@rack)
  Draft { core, origins, held, spent: @spent, has_hint: @has_hint, cleared }
}

// Returns none if the draft has been damaged, so that it isn't unfinished work on this level.
pub fn Bench.resume(level: Level?, draft: Draft) -> Bench? {
  claim if result is some(bench) { bench.level == level and not bench.is_matched() }
  claim every left: Bench {
    if left.level == level and left.draft() == draft and not left.is_matched() {
      result == some(left)
    }
  }

  rack = try draft.recipe().rack()
  if draft.spent < rack.steps() + (if draft.has_hint { 1 } else { 0 }) { return none }
  if not tools_of(level).can_fill(rack) { return none }
  if level is some(flower)
      and (rack.core != flower.solution.core or rack.rods.has(flower.target())) {
    return none
  }

  var bench = Bench { level, rack, spent: draft.spent, has_hint: draft.has_hint }
  if draft.cleared is some(written) {
    cleared = try written.rack()
    if level is not none or draft.spent > 0 or cleared.steps() == 0 { return none }
    if not all_tools.can_fill(cleared) { return none }
    bench.cleared = cleared
  }

  bench
}
