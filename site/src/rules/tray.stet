// The tray of finished rods, which the paperweight is made from.
import json { Json }
import ./glass { Color }
import ./rack { Move, Rack }
import ./rod { Rod }

// A finished rod is saved as the moves that made it. `is_set` is whether it goes in the
// paperweight.
pub data Cane { name: Text, core: Color, moves: List<Move>, is_set: Bool = true }
pub data Tray { canes: List<Cane> = [] }
pub Cane is Json
pub Tray is Json

// This is none if the saved moves have been damaged.
pub fn Cane.rod(self) -> Rod? { (try Rack.replay(@core, @moves)).in_hand() }

pub fn Tray.holds(self, rack: Rack) -> Bool {
  @canes.any(cane => cane.core == rack.core and cane.moves == rack.moves)
}

// A rod that's made again isn't kept twice, and keeping one never disturbs the others.
pub fn Tray.keep(edit self, name: Str, rack: Rack) {
  claim @holds(rack)
  claim @canes.size == old @canes.size + (if (old self).holds(rack) { 0 } else { 1 })
  claim @canes[..old @canes.size] == old @canes

  if not @holds(rack) {
    @canes.push(Cane { name, core: rack.core, moves: rack.moves })
  }
}

// Rods from the free bench are numbered in the order that they're kept.
pub fn Tray.keep_own(edit self, rack: Rack) {
  title = "My flower"
  @keep("{title} {@canes.count(cane => cane.name.starts_with(title)) + 1}", rack)
}

pub fn Tray.set(edit self, place: Size, is_set: Bool) {
  if edit @canes.get(place) is some(cane) { cane.is_set = is_set }
}

// The newest comes first.
pub fn Tray.set_rods(self) -> List<Rod> {
  @canes.reversed().filter(cane => cane.is_set).filter_map(cane => cane.rod())
}
