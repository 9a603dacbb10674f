// What the browser keeps between visits.
import storage
import ./rules/bench { Bench }
import ./rules/scores { Scores }
import ./rules/tray { Tray }

live score_slot = storage.slot("scores", Scores {})
live tray_slot = storage.slot("tray", Tray {})

pub live scores = @score_slot.value
pub live tray = @tray_slot.value

pub fn record_match(bench: Bench) {
  level = bench.level else return
  @score_slot.change(it => it.record(bench))
  @tray_slot.change(it => it.keep(level.name, bench.rack))
}
