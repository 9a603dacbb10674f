// Advice on how to get from the rod in hand to a level's target.
import ./level { Level }
import ./rack { Move, Rack, a_rod_has_one_history }

must only panic explicitly

// `go_back` holds the place on the rack of the last rod that was right.
pub type Hint = make(move: Move) | go_back(place: Size)

// A rod has only one history, so the rods that can become the target are those on the solution's
// rack.
pub fn hint_for(rack: Rack, level: Level) -> Hint {
  require rack.core == level.solution.core and rack.in_hand() != level.target()
  proved require rack.is_straight()

  // A suggested move can be made with the level's tools, and is the solution's next.
  claim if result is :make(move) {
    rack.allows(move)
      and level.tools.offer(move)
      and rack.rods == level.solution.rods[..rack.rods.size]
      and rack.would_make(move, level.solution.rods[rack.rods.size])
  }

  // Nobody is told to throw away good work, or any more than they have to.
  claim if result is :go_back(place) {
    place < rack.steps()
      and rack.rods[..place + 1] == level.solution.rods[..place + 1]
      and every later in place + 1..=rack.steps() { not level.solution.rods.has(rack.rods[later]) }
  }

  solution = level.solution
  var place: Size = 0
  while place < min(rack.steps(), solution.steps())
      and rack.rods[place + 1] == solution.rods[place + 1] {
    place += 1
  }

  if place == rack.steps() { return :make(solution.moves()[place]) }

  prove every later in place + 1..=rack.steps() {
    every step in 0..=solution.steps() { rack.rods[later] != solution.rods[step] }
  } by {
    if rack.rods[later] == solution.rods[step] {
      a_rod_has_one_history(rack, later, solution, step)
    }
  }

  :go_back(place)
}
