// Advice on how to get from a rack to a level's target.
import ./level { Level }
import ./rack { Move, Pick, Rack, most_steps }
import ./rod { Rod }

must only panic explicitly

// `go_back` holds the place on the rack of the last rod that can stay.
pub type Hint = make(move: Move) | take_up(pick: Pick) | go_back(place: Size)

// Whether a rack of these rods can get to the target with nothing undone. Without taking up, one
// wrong rod goes into all that follow it.
pub fn can_reach(rods: [Rod], level: Level) -> Bool {
  if not level.tools.takes_up { return rods.all(rod => level.solution.rods.has(rod)) }
  missing = level.solution.rods.count(rod => rod.is_worked() and not rods.has(rod))
  rods.count(rod => rod.is_worked()) + missing <= most_steps
}

pub fn hint_for(rack: Rack, level: Level) -> Hint {
  proved require rack.core == level.solution.core and not rack.rods.has(level.target())

  var place = rack.newest()
  while not can_reach(rack.rods[..place + 1], level) { place -= 1 }
  if place < rack.newest() { return :go_back(place) }

  // This doesn't depend on the rod in hand, so that taking up never changes where a hint leads.
  part = level.solution.rods.first_where(rod => rod.is_worked() and not rack.rods.has(rod))
    else panic("the target is missing")
  toward(rack, part)
}

// Any worked rods that go into the part are on the rack. A fresh heart is fetched before the petal,
// which has to be in hand for the move.
fn toward(rack: Rack, part: Rod) -> Hint {
  if part is :bundled(_, _, :plain(color)) and not rack.rods.has(:plain(color)) {
    return :take_up(:fresh(color))
  }

  source = part.source() else panic("a part is a worked rod")
  if source is :plain(color) and not rack.rods.has(source) { return :take_up(:fresh(color)) }
  if source != rack.in_hand() { return :take_up(:rod(rack.place_of(source))) }
  :make(rack.move_for(part) else panic("the part's heart is on the rack"))
}
