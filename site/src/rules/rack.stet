// The rack holds a sample of the rod as it was after each move. The last is the rod in hand, and
// the earlier ones can be the heart of a bundle.
import json { Json }
import ./glass { Color }
import ./rod { Count, Rod }

must only panic explicitly

// After this many steps, the first layers are far too fine to see.
pub const most_steps = 14

// A bundle's heart is a place on the rack, where 0 is the plain rod.
pub type Move = dip(color: Color) | pinch(points: Count) | bundle(petals: Count, heart: Size)
pub Move is Json

pub type Rack {
  pub readonly core: Color,
  pub readonly moves: List<Move>,
  pub readonly rods: List<Rod>,
}
  claim @moves.size <= most_steps and @rods.size == @moves.size + 1
  claim @rods[0] == :plain(@core)
  claim every step in 0..@moves.size { follows(@rods, step, @moves[step]) }

// What each move has to do to the rod at `step`. The whole of that rod goes into the next, no layer
// lies on another of its own color, and a bundle's heart is an earlier rod.
spec fn follows(rods: [Rod], step: Int, move: Move) -> Bool {
  0 <= step < rods.size - 1 and match (move, rods[step + 1]) {
    (:dip(color), :coated(inner, coat)) =>
      inner == rods[step] and coat == color and not inner.is_wrapped_in(color)
    (:pinch(points), :pinched(inner, made)) => inner == rods[step] and made == points
    (:bundle(petals, place), :bundled(petal, made, heart)) =>
      petal == rods[step] and made == petals and place < step and heart == rods[place]
    else => false
  }
}

pub fn Rack.new(core: Color) -> Rack { Rack { core, moves: [], rods: [:plain(core)] } }

// Returns none if one of the moves can't be made.
pub fn Rack.replay(core: Color, moves: [Move]) -> Rack? {
  // A rack's own moves are never refused, and always make that rack again.
  claim every made: Rack {
    if made.core == core and made.moves == moves { result == some(made) }
  }

  // No move is made up or changed, though a dip may melt in.
  claim if result is some(made) {
    made.core == core and (made.moves == moves or made.steps() < moves.size)
  }

  var rack = Rack(core)
  for step, move in moves {
    invariant every made: Rack {
      if made.core == core and made.moves == moves {
        rack.moves == moves[..step] and rack.rods == made.rods[..step + 1]
      }
    }

    if not rack.allows(move) { return none }
    rack.make(move)
  }

  rack
}

pub fn Rack.steps(self) -> Size { @moves.size }

pub fn Rack.in_hand(self) -> read Rod {
  claim @rods.last() == some(result)

  @rods[@steps()]
}

pub fn Rack.allows(self, move: Move) -> Bool {
  // Nothing is refused but a fifteenth step, or a heart that isn't from before the rod in hand.
  claim result == (@moves.size < 14 and if move is :bundle(_, heart) { heart < @rods.size - 1 })

  if move is :bundle(_, heart) and heart >= @steps() { return false }
  @steps() < most_steps
}

// A dip in the color that's already outside melts into that layer, and adds nothing to the rack.
pub fn Rack.make(edit self, move: Move) {
  require @allows(move)
  spec melts = move is :dip(color) and (old self).in_hand().is_wrapped_in(color)
  claim if melts { self == old self } else { @moves == old @moves + [move] }
  claim @core == old @core

  rod: Rod = match move {
    :dip(color) => @in_hand().dipped(color)
    :pinch(points) => :pinched(@in_hand(), points)
    :bundle(petals, heart) => :bundled(@in_hand(), petals, @rods[heart])
  }

  if rod == @in_hand() { return }
  @rods.push(rod)
  @moves.push(move)
}

// Goes back to the rod before the one in hand.
pub fn Rack.step_back(edit self) {
  require @steps() > 0
  claim @core == old @core and @moves == (old @moves)[..old @steps() - 1]
  claim @rods == (old @rods)[..old @steps()]

  _ = @rods.pop()
  _ = @moves.pop()
}

// Equal rods took the same number of steps, and went through the same rods on the way.
pub proof fn a_rod_has_one_history(one: Rack, step: Int, other: Rack, other_step: Int) {
  require 0 <= step <= one.steps() and 0 <= other_step <= other.steps()
  require one.rods[step] == other.rods[other_step]
  claim step == other_step
  claim every earlier in 0..=step { one.rods[earlier] == other.rods[earlier] }
  decreases step

  if step > 0 and other_step > 0 { a_rod_has_one_history(one, step - 1, other, other_step - 1) }
}

// The same moves on the same plain rod always make the same rods.
pub proof fn moves_decide_the_rod(one: Rack, other: Rack, step: Int) {
  require 0 <= step <= min(one.steps(), other.steps())
  require one.core == other.core and one.moves[..step] == other.moves[..step]
  claim every earlier in 0..=step { one.rods[earlier] == other.rods[earlier] }
  decreases step

  if step > 0 { moves_decide_the_rod(one, other, step - 1) }
}

// Equal rods were made by the same moves, right down to the place of each heart.
pub proof fn the_rod_decides_its_moves(one: Rack, other: Rack, step: Int) {
  require 0 <= step <= min(one.steps(), other.steps()) and one.rods[step] == other.rods[step]
  claim one.core == other.core and one.moves[..step] == other.moves[..step]

  a_rod_has_one_history(one, step, other, step)
  prove every earlier in 0..step { one.moves[earlier] == other.moves[earlier] } by {
    if (one.moves[earlier], other.moves[earlier]) is (:bundle(_, heart), :bundle(_, other_heart)) {
      a_rod_has_one_history(one, heart, other, other_heart)
    }
  }
}

// The record leaves nothing out: two rods are equal exactly when they were made in the same way.
pub proof fn a_rod_has_one_recipe(one: Rack, other: Rack) {
  claim (one.in_hand() == other.in_hand()) == (one.core == other.core and one.moves == other.moves)

  if one.core == other.core and one.moves == other.moves {
    moves_decide_the_rod(one, other, one.steps())
  }

  if one.in_hand() == other.in_hand() {
    a_rod_has_one_history(one, one.steps(), other, other.steps())
    the_rod_decides_its_moves(one, other, one.steps())
  }
}
