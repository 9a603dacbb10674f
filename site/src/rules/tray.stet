// The tray of finished rods, which the paperweight is made from.
import json { Json }
import ./glass { Color }
import ./rack { Rack }
import ./recipe { Origin }
import ./rod { Rod, is_in }

must only panic explicitly

// A finished rod is saved as its recipe, with no spares. `is_set` is whether it goes in the
// paperweight.
pub data Cane { name: Text, core: Color, moves: List<Origin>, is_set: Bool = true }
pub data Tray { canes: List<Cane> = [] }
pub Cane is Json
pub Tray is Json

// This is none if the saved moves have been damaged.
pub fn Cane.rack(self) -> Rack? { recipe.replay(@core, @moves) }

pub fn Cane.rod(self) -> Rod? {
  claim every kept: Rack {
    if recipe.of(kept) == (recipe.Recipe { core: @core, moves: @moves }) {
      result == some(kept.in_hand())
    }
  }

  (try @rack()).in_hand()
}

fn Cane.is_from(self, rack: Rack) -> Bool { @rod() == some(rack.in_hand()) }

// Finds a rod that another tab may have moved, or made in its own way.
pub fn Tray.place_of(self, cane: Cane) -> Size? {
  claim if @canes.has(cane) { result is some(place) and @canes[place] == cane }
  claim if result is some(place) { place < @canes.size and @canes[place].rod() == cane.rod() }
  claim every other in @canes {
    if other.rod() == cane.rod() { result is not none }
  }

  if @canes.find(cane) is some(place) { return place }
  @canes.find_where(other => other.rod() == cane.rod())
}

pub fn Tray.holds(self, rack: Rack) -> Bool {
  // A rod that's there is always found, and a new one is never turned away.
  claim result == any cane in @canes { cane.rod() == some(rack.in_hand()) }

  @canes.any(cane => cane.is_from(rack))
}

pub fn Tray.name_of(self, rod: Rod) -> Text? {
  (try @canes.first_where(cane => cane.rod() == some(rod))).name
}

// A rod that's made again isn't kept twice, and keeping one never disturbs the others.
pub fn Tray.keep(edit self, name: Str, rack: Rack) {
  claim @holds(rack)
  claim @canes.size == old @canes.size + (if (old self).holds(rack) { 0 } else { 1 })
  claim @canes[..old @canes.size] == old @canes
  claim every added in @canes[old @canes.size..] {
    added.rod() == some(rack.in_hand()) and added.name == name and added.is_set
  }

  // No spare is kept with it.
  claim every added in @canes[old @canes.size..] {
    recipe.replay(added.core, added.moves) is some(kept)
      and every rod in kept.rods { is_in(rod, rack.in_hand()) }
  }

  // The same rod, however it was made, is in the tray once.
  claim every added in @canes[old @canes.size..] {
    every cane in old @canes { cane.rod() != added.rod() }
  }

  if @holds(rack) { return }
  kept = recipe.of(rack.without_spares())
  @canes.push(Cane { name, core: kept.core, moves: kept.moves })
}

// Copies and rods from the free bench are numbered in the order that they're kept.
pub fn Tray.keep_own(edit self, rack: Rack) {
  claim @holds(rack) and @canes[..old @canes.size] == old @canes
  claim @canes.size == old @canes.size + (if (old self).holds(rack) { 0 } else { 1 })
  claim every added in @canes[old @canes.size..] {
    added.rod() == some(rack.in_hand()) and added.is_set
  }

  @keep(@next_own_name(), rack)
}

pub fn Tray.next_own_name(self) -> Text {
  title = "My flower"
  "{title} {@canes.count(cane => cane.name.starts_with(title)) + 1}"
}

// Taking a rod out of the paperweight doesn't lose it, or touch any other.
pub fn Tray.set(edit self, place: Size, is_set: Bool) {
  claim @canes.size == old @canes.size
  claim every at, cane in old @canes {
    @canes[at] == if at == place { Cane { ..cane, is_set } } else { cane }
  }

  if edit @canes.get(place) is some(cane) { cane.is_set = is_set }
}

// Sets a rod that's already in the tray, and moves it to the end, where it counts as the newest.
pub fn Tray.bring_forward(edit self, rack: Rack) {
  claim if (old self).holds(rack) { @set_rods().first() == some(rack.in_hand()) }

  // No rod is lost or added, and the others stay as they were, in the same order.
  claim @canes.size == old @canes.size
  claim @canes.filter(cane => not cane.is_from(rack))
    == (old @canes).filter(cane => not cane.is_from(rack))

  // The one that moves keeps its name too.
  claim every cane in old @canes {
    @canes.has(cane) or @canes.has(Cane { ..cane, is_set: true })
  }

  @set_as_newest(@canes.find_where(cane => cane.is_from(rack)) else return)
}

pub fn Tray.set_as_newest(edit self, place: Size) {
  require place < @canes.size

  cane = @canes.remove(place)
  @canes.push(Cane { ..cane, is_set: true })
}

// For each place in the tray, whether its rod is among the first `room` of `set_rods`.
pub fn Tray.seated(self, room: Size) -> List<Bool> {
  claim result.size == @canes.size
  claim every place, cane in @canes {
    result[place] == (is_shown(cane) and @canes[place + 1..].count(is_shown) < room)
  }

  var seated = List.filled(@canes.size, false), taken = 0
  for place, cane in reverse @canes {
    invariant taken == min(room, @canes[place..].count(is_shown))

    if taken < room and cane.is_set and cane.rod() is not none {
      seated[place] = true
      taken += 1
    }
  }

  seated
}

// The newest comes first.
pub fn Tray.set_rods(self) -> List<Rod> {
  claim result.size == @canes.count(is_shown)

  // Each rod comes after just those that are newer.
  claim every place, cane in @canes {
    if is_shown(cane) {
      result.get(@canes[place + 1..].count(is_shown)) == cane.rod()
    }
  } by {
    if is_shown(cane) { each_shown_cane_has_its_position(@canes, place) }
  }

  @canes.reversed().filter(cane => cane.is_set).filter_map(cane => cane.rod())
}

pub spec fn is_shown(cane: Cane) -> Bool { cane.is_set and cane.rod() is not none }

// This only names a step of the proof. No claim of `set_rods` rests on what it says.
spec fn rods_of(canes: [Cane]) -> [Rod] {
  canes.reversed().filter(cane => cane.is_set).filter_map(cane => cane.rod())
}

proof fn each_shown_cane_has_its_position(canes: [Cane], place: Int) {
  require 0 <= place < canes.size and is_shown(canes[place])
  claim rods_of(canes).get(canes[place + 1..].count(is_shown)) == canes[place].rod()

  (older, cane, newer) = (canes[..place], canes[place], canes[place + 1..])
  newer_rods_come_first(older + [cane], newer)
  newer_rods_come_first(older, [cane])
  each_shown_cane_gives_one_rod(newer)
}

proof fn newer_rods_come_first(older: [Cane], newer: [Cane]) {
  claim identical(rods_of(older + newer), rods_of(newer) + rods_of(older))
}

proof fn each_shown_cane_gives_one_rod(canes: [Cane]) {
  claim rods_of(canes).size == canes.count(is_shown)
}

// Each position in `set_rods` belongs to some place in the tray.
pub proof fn each_position_has_a_place(canes: [Cane], position: Int) {
  require 0 <= position < canes.count(is_shown)
  claim any place, cane in canes {
    is_shown(cane) and canes[place + 1..].count(is_shown) == position
  }

  decreases canes.size

  if position < canes[1..].count(is_shown) { each_position_has_a_place(canes[1..], position) }
}
