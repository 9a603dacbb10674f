// A rack is written down as its first rod's color, and the origin of each rod after that.
import json { Json }
import ./glass { Color }
import ./rack { Move, Rack }
import ./rod { Count }

must only panic explicitly

// The first three are moves on the rod just before, and a `branch` is a move on an older one.
pub type Origin =
  | dip(color: Color)
  | pinch(points: Count)
  | bundle(petals: Count, heart: Size)
  | branch(source: Size, move: Move)
  | fresh(color: Color)

// `held` is the place of the rod in hand, unless that's the newest.
pub data Recipe { core: Color, moves: List<Origin>, held: Size? = none }
pub Origin is Json
pub Recipe is Json

pub fn of(rack: Rack) -> Recipe {
  claim result.rack() == some(rack)

  Recipe {
    core: rack.core,
    moves: List.filled_by(rack.newest(), step => origin_of(rack, step + 1)),
    held: if rack.held == rack.newest() { none } else { rack.held },
  }
}

fn origin_of(rack: Rack, place: Size) -> Origin {
  require 0 < place < rack.rods.size

  rod = rack.rods[place]
  if rod is :plain(color) { return :fresh(color) }
  source = rack.place_of(rod.source() else panic("a worked rod has a source"))
  move = rack.move_for(rod) else panic("its heart is on the rack")
  if source + 1 < place { return :branch(source, move) }
  match move {
    :dip(color) => :dip(color)
    :pinch(points) => :pinch(points)
    :bundle(petals, heart) => :bundle(petals, heart)
  }
}

// Returns none if the recipe has been damaged.
pub fn Recipe.rack(self) -> Rack? {
  var rack = try replay(@core, @moves)
  if @held is some(place) {
    if place >= rack.rods.size { return none }
    rack.take_up(:rod(place))
  }

  rack
}

// Returns none if one of the moves can't be made.
pub fn replay(core: Color, origins: [Origin]) -> Rack? {
  var rack = Rack(core)
  for origin in origins {
    if not follow(edit rack, origin) { return none }
  }

  rack
}

fn follow(edit rack: Rack, origin: Origin) -> Bool {
  move: Move = match origin {
    :dip(color) => :dip(color)
    :pinch(points) => :pinch(points)
    :bundle(petals, heart) => :bundle(petals, heart)
    :branch(source, move) => {
      if source >= rack.rods.size { return false }
      rack.take_up(:rod(source))
      move
    }
    :fresh(color) => {
      rack.take_up(:fresh(color))
      return true
    }
  }

  if not rack.allows(move) { return false }
  rack.make(move)
  true
}
