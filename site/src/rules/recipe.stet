// A rack is written down as its first rod's color, and the origin of each rod after that.
import json { Json }
import ./glass { Color }
import ./rack { Move, Rack }
import ./rod { Count, Rod }

must only panic explicitly

// The first three are moves on the rod just before, and a `branch` is a move on an older one.
//
// Those three repeat Move's cases because the saved text has them bare, as in {"dip":"red"}, and a
// case that held a Move would wrap that in its own name. Only `Origin.of` and `Origin.move`
// convert.
pub type Origin =
  | dip(color: Color)
  | pinch(points: Count)
  | bundle(petals: Count, heart: Size)
  | branch(source: Size, move: Move)
  | fresh(color: Color)

pub Origin is Json

// The origin of a rod that a move makes from the one just before it.
fn Origin.of(move: Move) -> Origin {
  claim result.move() == some(move) and result is not :branch(_, _)

  match move {
    :dip(color) => :dip(color)
    :pinch(points) => :pinch(points)
    :bundle(petals, heart) => :bundle(petals, heart)
  }
}

// A fresh rod took no move.
fn Origin.move(self) -> Move? {
  match self {
    :dip(color) => :dip(color)
    :pinch(points) => :pinch(points)
    :bundle(petals, heart) => :bundle(petals, heart)
    :branch(_, move) => move
    :fresh(_) => none
  }
}

// `held` is the place of the rod in hand, unless that's the newest.
//
// A Draft and a Cane repeat these fields and don't hold a Recipe, because their saved text has them
// among their own. `format.Flat` would write that, but it couldn't be proved to read back.
pub data Recipe { core: Color, origins: List<Origin>, held: Size? = none }
pub Recipe is Json { origins as "moves" }

pub fn of(rack: Rack) -> Recipe {
  claim result.rack() == some(rack)

  origins = List.filled_by(rack.newest(), step => origin_of(rack, step + 1))
  held: Size? = if rack.held == rack.newest() { none } else { rack.held }
  Recipe { core: rack.core, origins, held }
}

spec fn describe(origins: [Origin], rack: Rack) -> Bool {
  origins.size == rack.newest() and every step, origin in origins { tells(origin, rack.rods, step) }
}

// Whether this is the origin of the rod that comes after the one at `step`.
spec fn tells(origin: Origin, rods: [Rod], step: Int) -> Bool {
  0 <= step < rods.size - 1 and match origin {
    :dip(color) => makes(:dip(color), rods, step, step)
    :pinch(points) => makes(:pinch(points), rods, step, step)
    :bundle(petals, heart) => makes(:bundle(petals, heart), rods, step, step)
    :branch(source, move) => makes(move, rods, source, step)
    :fresh(color) => rods[step + 1] == :plain(color)
  }
}

spec fn makes(move: Move, rods: [Rod], source: Int, step: Int) -> Bool {
  0 <= source <= step < rods.size - 1 and match (move, rods[step + 1]) {
    (:dip(color), :coated(inner, coat)) => inner == rods[source] and coat == color
    (:pinch(points), :pinched(inner, made)) => inner == rods[source] and made == points
    (:bundle(petals, place), :bundled(petal, made, heart)) =>
      petal == rods[source] and made == petals and place <= step and heart == rods[place]
    else => false
  }
}

// Whether the one rack is the start of the other, with its newest rod in hand.
spec fn begins(rack: Rack, made: Rack, step: Int) -> Bool {
  0 <= step < made.rods.size and rack.held == step and rack.rods == made.rods[..step + 1]
}

fn origin_of(rack: Rack, place: Size) -> Origin {
  require 0 < place < rack.rods.size
  claim tells(result, rack.rods, place - 1)

  rod = rack.rods[place]
  if rod is :plain(color) { return :fresh(color) }
  source = rack.place_of(rod.source() else panic("a worked rod has a source"))
  move = rack.move_for(rod) else panic("its heart is on the rack")
  if source + 1 < place { :branch(source, move) } else { Origin.of(move) }
}

// Returns none if the recipe has been damaged.
pub fn Recipe.rack(self) -> Rack? {
  var rack = try replay(@core, @origins)
  if @held is some(place) {
    if place >= rack.rods.size { return none }
    rack.take_up(:rod(place))
  }

  rack
}

// Returns none if one of the moves can't be made.
pub fn replay(core: Color, origins: [Origin]) -> Rack? {
  // A rack's own moves are never refused, and always make that rack again.
  claim every made: Rack {
    if made.core == core and describe(origins, made) {
      result is some(rack) and begins(rack, made, origins.size)
    }
  }

  // No rod is made up.
  claim if result is some(rack) { rack.core == core and rack.newest() <= origins.size }

  var rack = Rack(core)
  for step, origin in origins {
    invariant every made: Rack {
      if made.core == core and describe(origins, made) { begins(rack, made, step) }
    }

    if not follow(edit rack, origin) { return none }
  }

  rack
}

fn follow(edit rack: Rack, origin: Origin) -> Bool {
  claim every made: Rack {
    if begins(old rack, made, old rack.held) and tells(origin, made.rods, old rack.held) {
      result and begins(rack, made, old rack.held + 1)
    }
  }

  claim rack.core == old rack.core and rack.rods.size <= old rack.rods.size + 1

  if origin is :fresh(color) { rack.take_up(:fresh(color)) }
  if origin is :branch(source, _) {
    if source >= rack.rods.size { return false }
    rack.take_up(:rod(source))
  }

  move = origin.move() else return true
  if not rack.can_make(move) { return false }
  rack.make(move)
  true
}
