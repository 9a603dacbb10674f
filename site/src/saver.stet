// Makes a slot's changes, and remembers those that couldn't be saved, so as to try them again.
import json { Json }
import storage

// `key`, `default` and `from_text` are the slot's own. `on.change` runs after each change.
pub helper saver<T: Json + Copy + Owned + Equal>(
  slot: storage.slot<T>,
  key: Str,
  default: T,
  from_text: fn(Str) -> T?,
  on.change,
) {
  var unsaved: List<fn(edit T)> = []

  // The saved text that the unsaved changes were made on top of.
  var base: Text? = none

  pub fn change(take make: fn(edit T)) {
    // What changes nothing mustn't set off a late save, which could replace another tab's work.
    var changed = copy slot.value
    make(edit changed)
    if changed == slot.value { return }

    if not slot.has_failed {
      @unsaved.clear()
      @base = Storage.get(:local, key)
    }

    slot.change(it => make(edit it))
    @unsaved.push(make)
    on.change()
  }

  // A slot whose save has failed stops hearing other tabs, and won't save over their work. So if
  // one has saved since, the changes are made again on top of that.
  pub fn catch_up() {
    if not slot.has_failed { return }
    var value = copy slot.value
    stored = Storage.get(:local, key)
    if stored != @base {
      value = (if stored is some(text) { from_text(text) } else { none }) else default
      for make in @unsaved { make(edit value) }
      @base = stored
    }

    slot.set(value)
  }
}
