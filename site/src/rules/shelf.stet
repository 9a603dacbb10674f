// The shelf where unfinished rods wait between visits, one for each flower and the free bench.
import json { Json }
import ./bench { Bench, Draft }
import ./level { Level }

must only panic explicitly

pub data Shelf { flowers: Map<Text, Draft> = Map(), free: Draft? = none }
pub Shelf is Json

// A matched rod goes to the tray instead, and leaves its flower's place empty.
pub fn Shelf.put(edit self, bench: Bench) {
  // The rod, its rack, its count and its hint all come back as they were.
  claim @bench_for(bench.level) == if bench.is_matched() { none } else { some(bench) }

  // Work on one flower never disturbs the rod that waits for another, or for the free bench.
  claim every other: Level? {
    other?.name == bench.level?.name or @bench_for(other) == (old self).bench_for(other)
  }

  match bench.level {
    some(level) if bench.is_matched() => _ = @flowers.swap_remove(level.name)
    some(level) => @flowers[level.name] = bench.draft()
    none => @free = bench.draft()
  }
}

// Saves what a press has made of the bench. Another tab may have saved its own rod there meanwhile.
pub fn Shelf.follow_press(edit self, before: Bench, after: Bench) {
  spec is_change = after.rack != before.rack
    or after.hint() != before.hint()
    or (after.level is not none and after.spent != before.spent)

  // A press that leaves the work as it was never costs another tab its rod.
  claim if after == before { identical(self, old self) }
  claim if not is_change and (old self).bench_for(after.level) is some(saved) and saved != before {
    identical(self, old self)
  }

  // After a real change, the rod that was changed last is the one that's saved.
  claim if is_change {
    @bench_for(after.level) == if after.is_matched() { none } else { some(after) }
  }

  // A tab's own rod is always kept up to date.
  claim if (old self).bench_for(after.level) == some(before) and not after.is_matched() {
    @bench_for(after.level) == some(after)
  }

  if after == before { return }
  is_anothers = @bench_for(after.level) is some(saved) and saved != before
  if is_anothers and after.looks_like(before) { return }
  @put(after)
}

// With no level, this gives the free bench.
pub fn Shelf.bench_for(self, level: Level?) -> Bench? {
  Bench.resume(level, if level is some(flower) { try @flowers.get(flower.name) } else { try @free })
}
