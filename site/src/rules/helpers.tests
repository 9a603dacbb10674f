import ./bench { Bench }
import ./glass { Color }
import ./level { Level }
import ./rack { Move, Rack }
import ./recipe

// Adds the solution's rod at this place, with `slip` in place of its move if that's given. Returns
// false if the bench refuses.
pub fn add_rod(edit bench: Bench, level: Level, place: Size, slip: Move? = none) -> Bool {
  rod = level.solution.rods[place]
  if rod is :plain(color) { return bench.take_up(:fresh(color)) }
  source = level.solution.rods.find(rod.source() else return false) else return false
  if level.tools.takes_up and not bench.take_up(:rod(source)) { return false }
  bench.make(slip else level.solution.move_for(rod) else return false)
}

pub fn dipped(core: Color, coat: Color) -> Rack {
  recipe.replay(core, [:dip(coat)]) else panic("a dip can be made")
}
