// What the browser keeps between visits.
import storage
import ./rules/bench { Bench }
import ./rules/scores { Scores }

live score_slot = storage.slot("scores", Scores {})

pub live scores = @score_slot.value

pub fn record_match(bench: Bench) { @score_slot.change(it => it.record(bench)) }
