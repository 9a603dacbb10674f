// Advice on how to get from a rack to a level's target.
import ./level { Level }
import ./rack { Move, Pick, Rack, a_rod_has_one_history, is_made_from, most_steps }
import ./rod { Rod }

must only panic explicitly

// `go_back` holds the place on the rack of the last rod that can stay.
pub type Hint = make(move: Move) | take_up(pick: Pick) | go_back(place: Size)

// Whether a rack of these rods can get to the target with nothing undone. Without taking up, one
// wrong rod goes into all that follow it.
pub fn can_reach(rods: [Rod], level: Level) -> Bool {
  if not level.tools.takes_up { return rods.all(rod => level.solution.rods.has(rod)) }
  missing = level.solution.rods.count(rod => rod.is_worked() and not rods.has(rod))
  rods.count(rod => rod.is_worked()) + missing <= most_steps
}

pub fn hint_for(rack: Rack, level: Level) -> Hint {
  proved require rack.core == level.solution.core and not rack.rods.has(level.target())
  proved require level.tools.can_fill(rack)
  spec kept = if result is :go_back(place) { place + 1 } else { rack.rods.size }
  claim if result is :go_back(place) { place < rack.newest() }
  claim can_reach(rack.rods[..kept], level)
  claim every more in kept + 1..=rack.rods.size { not can_reach(rack.rods[..more], level) }
  claim if result is not :go_back(_) { result == toward(rack, next_part(rack, level)) }

  // What it suggests can be done with the level's tools, and a move makes a missing part.
  claim if result is :make(move) {
    rack.allows(move) and level.tools.offer(move) and rack.would_make(move, next_part(rack, level))
  }

  claim if result is :take_up(pick) {
    level.tools.takes_up and match pick {
      :rod(place) => place < rack.rods.size
      :fresh(color) => level.tools.pots.has(color)
    }
  }

  claim if not level.tools.takes_up {
    kept <= level.solution.rods.size
      and rack.rods[..kept] == level.solution.rods[..kept]
      and every rod in rack.rods[kept..] { not level.solution.rods.has(rod) }
  }

  // The first rod alone can always reach the target.
  prove can_reach(rack.rods[..1], level)
  var place = rack.newest()
  while not can_reach(rack.rods[..place + 1], level) {
    invariant every more in place + 2..=rack.rods.size { not can_reach(rack.rods[..more], level) }

    if place == 0 { panic("the first rod alone can reach the target") }
    place -= 1
  }

  proof if not level.tools.takes_up { one_wrong_rod_spoils_the_rest(rack, level, place) }
  if place < rack.newest() { return :go_back(place) }
  part = next_part(rack, level)
  proof a_missing_part_has_room(rack, level, part)
  proof if not level.tools.takes_up { the_next_part_follows_on(rack, level, part) }
  toward(rack, part)
}

// This doesn't depend on the rod in hand, so that taking up never changes where a hint leads.
pub fn next_part(rack: Rack, level: Level) -> read Rod {
  proved require not rack.rods.has(level.target())
  claim result.is_worked() and level.solution.rods.has(result) and not rack.rods.has(result)
  claim is_ready(rack, result)

  level.solution.rods.first_where(rod => rod.is_worked() and not rack.rods.has(rod))
    else panic("the target is missing")
}

// Any worked rods that go into the part are on the rack.
spec fn is_ready(rack: Rack, part: Rod) -> Bool {
  part.source() is some(source)
    and (rack.rods.has(source) or not source.is_worked())
    and if part is :bundled(_, _, heart) { rack.rods.has(heart) or not heart.is_worked() }
}

// A fresh heart is fetched before the petal, which has to be in hand for the move.
fn toward(rack: Rack, part: Rod) -> Hint {
  proved require is_ready(rack, part)
  claim result is not :go_back(_)
  claim if result is :make(move) {
    rack.move_for(part) == some(move) and part.source() == some(rack.in_hand())
  }

  claim if result is :take_up(:rod(place)) {
    place < rack.rods.size and place != rack.held and part.source() == some(rack.rods[place])
  }

  claim if result is :take_up(:fresh(color)) {
    not rack.rods.has(:plain(color))
      and (part.source() == some(Rod.plain(color))
        or (part is :bundled(_, _, heart) and heart == :plain(color)))
  }

  if part is :bundled(_, _, :plain(color)) and not rack.rods.has(:plain(color)) {
    return :take_up(:fresh(color))
  }

  source = part.source() else panic("a part is a worked rod")
  if source is :plain(color) and not rack.rods.has(source) { return :take_up(:fresh(color)) }
  if source != rack.in_hand() { return :take_up(:rod(rack.place_of(source))) }
  :make(rack.move_for(part) else panic("the part's heart is on the rack"))
}

proof fn a_missing_part_has_room(rack: Rack, level: Level, part: Rod) {
  require can_reach(rack.rods, level)
  require part.is_worked() and level.solution.rods.has(part) and not rack.rods.has(part)
  require level.tools.takes_up
    or (rack.rods.size <= level.solution.rods.size
      and rack.rods == level.solution.rods[..rack.rods.size])
  claim rack.steps() < most_steps
}

proof fn one_wrong_rod_spoils_the_rest(rack: Rack, level: Level, place: Int) {
  require rack.is_straight() and not level.tools.takes_up and 0 <= place < rack.rods.size
  require can_reach(rack.rods[..place + 1], level)
  require place == rack.newest() or not can_reach(rack.rods[..place + 2], level)
  claim place < level.solution.rods.size
    and rack.rods[..place + 1] == level.solution.rods[..place + 1]
  claim every later in place + 1..rack.rods.size { not level.solution.rods.has(rack.rods[later]) }

  a_rod_has_one_history(rack, place, level.solution, level.solution.place_of(rack.rods[place]))
  prove every later in place + 1..rack.rods.size {
    every step, rod in level.solution.rods { rack.rods[later] != rod }
  } by {
    if rack.rods[later] == rod { a_rod_has_one_history(rack, later, level.solution, step) }
  }
}

// On a straight rack, the next part needs nothing that would have to be taken up.
proof fn the_next_part_follows_on(rack: Rack, level: Level, part: Rod) {
  require rack.is_straight() and not level.tools.takes_up
  require rack.rods.size <= level.solution.rods.size
    and rack.rods == level.solution.rods[..rack.rods.size]
  require level.solution.rods.has(part) and not rack.rods.has(part) and is_ready(rack, part)
  claim part.source() == some(rack.in_hand()) and is_made_from(rack.rods, part)

  prove level.solution.place_of(part) == rack.rods.size
}
