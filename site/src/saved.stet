// What the browser keeps between visits.
import storage
import ./paint/design as designs { Design }
import ./paint/seating { Pattern }
import ./rules/bench { Bench }
import ./rules/glass { Color }
import ./rules/rack { Rack }
import ./rules/salvage
import ./rules/scores { Scores }
import ./rules/shelf { Shelf }
import ./rules/tray { Cane, Tray }

live score_slot = storage.slot("scores", Scores {}, from_text: salvage.read_scores)
live tray_slot = storage.slot("tray", Tray {}, from_text: salvage.read_tray)
live shelf_slot = storage.slot("shelf", Shelf {}, from_text: salvage.read_shelf)
live design_slot = storage.slot("design", Design {})

pub live scores = @score_slot.value
pub live tray = @tray_slot.value
pub live shelf = @shelf_slot.value
pub live design = @design_slot.value
pub live paperweight_rods = @design.arrange(@tray.set_rods())
pub live seated = designs.seated(@tray)

pub fn record_match(bench: Bench) {
  // No caller can put an unfinished rod in the tray under a flower's name.
  proved require bench.is_matched()

  level = bench.level else return
  @score_slot.change(it => it.record(bench))
  @tray_slot.change(it => it.keep(level.name, bench.rack))
}

pub fn shelve(bench: Bench) { @shelf_slot.change(it => it.put(bench)) }

pub fn keep_own(rack: Rack) { @tray_slot.change(it => it.keep_own(rack)) }

pub fn bring_in(rack: Rack) {
  current = @design
  @tray_slot.change(it => current.bring_in(edit it, rack))
}

pub fn set_seat(cane: Cane, has_seat: Bool) {
  @tray_slot.change(it => designs.set_seat(edit it, it.place_of(cane) else return, has_seat))
}

pub fn set_pattern(pattern: Pattern) { @design_slot.change(it => it.pattern = pattern) }

pub fn set_ground(color: Color) { @design_slot.change(it => it.ground = color) }

pub fn rearrange() { @design_slot.change(it => it.shift += 1) }
