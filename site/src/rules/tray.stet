// The tray of finished rods, oldest first. seats.stet says which of them are in the paperweight.
import json { Json }
import ./glass { Color }
import ./rack { Rack }
import ./recipe { Origin, Recipe }
import ./rod { Rod, is_in }

must only panic explicitly

// A finished rod. `core` and `origins` are its Recipe, spread out for the reason given there. That
// has no spares, so it needs no `held`. `wants_seat` is false once the player has taken it out of
// the paperweight.
pub data Cane { name: Text, core: Color, origins: List<Origin>, wants_seat: Bool = true }
pub data Tray { canes: List<Cane> = [] }

pub Cane is Json {
  origins as "moves"
  wants_seat as "is_set"
}

pub Tray is Json

fn Cane.of(name: Str, rack: Rack) -> Cane {
  Recipe { core, origins, .. } = recipe.of(rack.without_spares())
  Cane { name, core, origins }
}

// This is none if the saved recipe has been damaged.
pub fn Cane.rack(self) -> Rack? { recipe.replay(@core, @origins) }

pub fn Cane.rod(self) -> Rod? {
  claim every kept: Rack {
    if recipe.of(kept) == (Recipe { core: @core, origins: @origins }) {
      result == some(kept.in_hand())
    }
  }

  (try @rack()).in_hand()
}

pub fn Cane.is_from(self, rack: Rack) -> Bool { @rod() == some(rack.in_hand()) }

// Finds a rod that another tab may have moved, or made in its own way.
pub fn Tray.place_of(self, cane: Cane) -> Size? {
  claim if @canes.has(cane) { result is some(place) and @canes[place] == cane }
  claim if result is some(place) { place < @canes.size and @canes[place].rod() == cane.rod() }
  claim every other in @canes {
    if other.rod() == cane.rod() { result is not none }
  }

  if @canes.find(cane) is some(place) { return place }
  @canes.find_where(other => other.rod() == cane.rod())
}

pub fn Tray.holds(self, rack: Rack) -> Bool {
  // A rod that's there is always found, and a new one is never turned away.
  claim result == any cane in @canes { cane.rod() == some(rack.in_hand()) }

  @canes.any(cane => cane.is_from(rack))
}

pub fn Tray.name_of(self, rod: Rod) -> Text? {
  (try @canes.first_where(cane => cane.rod() == some(rod))).name
}

// A rod that's made again isn't kept twice, and keeping one never disturbs the others.
pub fn Tray.keep(edit self, name: Str, rack: Rack) {
  claim @holds(rack)
  claim @canes.size == old @canes.size + (if (old self).holds(rack) { 0 } else { 1 })
  claim @canes[..old @canes.size] == old @canes
  claim every added in @canes[old @canes.size..] {
    added.rod() == some(rack.in_hand()) and added.name == name and added.wants_seat
  }

  // No spare is kept with it.
  claim every added in @canes[old @canes.size..] {
    recipe.replay(added.core, added.origins) is some(kept)
      and every rod in kept.rods { is_in(rod, rack.in_hand()) }
  }

  // The same rod, however it was made, is in the tray once.
  claim every added in @canes[old @canes.size..] {
    every cane in old @canes { cane.rod() != added.rod() }
  }

  if @holds(rack) { return }
  @canes.push(Cane.of(name, rack))
}

// Copies and rods from the free bench are numbered in the order that they're kept.
pub fn Tray.keep_own(edit self, rack: Rack) {
  claim @holds(rack) and @canes[..old @canes.size] == old @canes
  claim @canes.size == old @canes.size + (if (old self).holds(rack) { 0 } else { 1 })
  claim every added in @canes[old @canes.size..] {
    added.rod() == some(rack.in_hand()) and added.wants_seat
  }

  @keep(@next_own_name(), rack)
}

pub fn Tray.next_own_name(self) -> Text {
  title = "My flower"
  "{title} {@canes.count(cane => cane.name.starts_with(title)) + 1}"
}
