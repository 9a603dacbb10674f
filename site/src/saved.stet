// What the browser keeps between visits.
import json
import storage
import ./paint/design { Design }
import ./paint/layout { Pattern }
import ./rules/bench { Bench }
import ./rules/glass { Color }
import ./rules/rack { Rack }
import ./rules/recoloring { Recoloring }
import ./rules/salvage
import ./rules/scores { Scores }
import ./rules/seats
import ./rules/shelf { Shelf }
import ./rules/tray { Cane, Tray }
import ./saver { saver }

live score_slot = storage.slot("scores", Scores {}, from_text: salvage.read_scores)
live tray_slot = storage.slot("tray", Tray {}, from_text: salvage.read_tray)
live shelf_slot = storage.slot("shelf", Shelf {}, from_text: salvage.read_shelf)
live design_slot = storage.slot("design", Design {})

// Every change goes through one of these. The slots are made above, since Stet only checks what's
// saved under a key that's written in the call.
live score_saver =
  saver(@score_slot, "scores", Scores {}, from_text: salvage.read_scores, on.change: catch_up())

live tray_saver =
  saver(@tray_slot, "tray", Tray {}, from_text: salvage.read_tray, on.change: catch_up())

live shelf_saver =
  saver(@shelf_slot, "shelf", Shelf {}, from_text: salvage.read_shelf, on.change: catch_up())

live design_saver = saver(
  @design_slot,
  "design",
  Design {},
  from_text: json.try_decode<Design>,
  on.change: catch_up(),
)

pub live scores = @score_slot.value
pub live tray = @tray_slot.value
pub live shelf = @shelf_slot.value
pub live design = @design_slot.value
pub live paperweight_rods = @design.arrange(@tray)
pub live seat_marks = seats.marks(@tray)

pub fn record_match(bench: Bench) {
  // No caller can put an unfinished rod in the tray under a flower's name.
  proved require bench.is_matched()

  level = bench.level else return
  @score_saver.change(Scores.record(_, bench))
  @tray_saver.change(Tray.keep(_, level.name, bench.rack))
}

pub fn shelve(before: Bench, after: Bench) {
  @shelf_saver.change(Shelf.follow_press(_, before, after))
}

pub fn keep_own(rack: Rack) { @tray_saver.change(Tray.keep_own(_, rack)) }

pub fn ask_for_seat(rack: Rack) { @tray_saver.change(seats.ask_for(_, rack)) }

pub fn keep_copy(original: Rack, change: Recoloring) {
  @tray_saver.change(seats.keep_copy(_, original, change))
}

pub fn switch_seat(cane: Cane, has_seat: Bool) {
  @tray_saver.change(seats.switch(_, cane, has_seat))
}

pub fn set_pattern(pattern: Pattern) { @design_saver.change(Design.set_pattern(_, pattern)) }

pub fn set_ground(color: Color) { @design_saver.change(Design.set_ground(_, color)) }

pub fn rearrange() { @design_saver.change(Design.rearrange(_)) }

// Each change also saves whatever couldn't be saved before, if there's room now.
fn catch_up() {
  @score_saver.catch_up()
  @tray_saver.catch_up()
  @shelf_saver.catch_up()
  @design_saver.catch_up()
}
