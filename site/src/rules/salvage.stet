// Reads what the browser has saved. An entry may have been damaged, or written by another version
// of the page. That one is passed over, so that it doesn't cost the player all the others.
import json { Json, RawJson }
import ./bench { Draft }
import ./scores { Scores }
import ./shelf { Shelf }
import ./tray { Cane, Tray }

// These have the shapes of the saved types, with each entry left unread.
data RawTray is Json { canes: List<RawJson> = [] }
data RawScores is Json { best: Map<Text, RawJson> = Map() }
data RawShelf is Json { flowers: Map<Text, RawJson> = Map(), free: RawJson? = none }

pub fn read_tray(text: Str) -> Tray? {
  if json.try_decode<Tray>(text) is some(whole) { return whole }
  raw = try json.try_decode<RawTray>(text)
  Tray { canes: raw.canes.filter_map(cane => json.try_decode<Cane>(cane.text())) }
}

pub fn read_scores(text: Str) -> Scores? {
  if json.try_decode<Scores>(text) is some(whole) { return whole }
  raw = try json.try_decode<RawScores>(text)
  Scores { best: readable<Int>(raw.best) }
}

pub fn read_shelf(text: Str) -> Shelf? {
  if json.try_decode<Shelf>(text) is some(whole) { return whole }
  raw = try json.try_decode<RawShelf>(text)
  free = if raw.free is some(draft) { json.try_decode<Draft>(draft.text()) } else { none }
  Shelf { flowers: readable<Draft>(raw.flowers), free }
}

fn readable<T: Json + Owned>(entries: Map<Text, RawJson>) -> Map<Text, T> {
  var found = Map<Text, T>()
  for name, entry in entries {
    if json.try_decode<T>(entry.text()) is some(value) { found[name] = value }
  }

  found
}

// Nothing that the page itself has saved is ever passed over.
pub proof fn what_is_saved_reads_back(tray: Tray, scores: Scores, shelf: Shelf) {
  claim read_tray(json.encode(tray)) == some(tray)
  claim read_scores(json.encode(scores)) == some(scores)
  claim read_shelf(json.encode(shelf)) == some(shelf)
}
