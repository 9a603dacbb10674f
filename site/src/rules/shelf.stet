// The shelf where unfinished rods wait between visits, one for each flower and the free bench.
import json { Json }
import ./bench { Bench, Draft }
import ./level { Level }

must only panic explicitly

pub data Shelf { flowers: Map<Text, Draft> = Map(), free: Draft? = none }
pub Shelf is Json

// A matched rod goes to the tray instead, and leaves its flower's place empty.
pub fn Shelf.put(edit self, bench: Bench) {
  // The rod, its rack, its count and its hint all come back as they were.
  claim @bench_for(bench.level) == if bench.is_matched() { none } else { some(bench) }

  // Work on one flower never disturbs the rod that waits for another, or for the free bench.
  claim every other: Level? {
    other?.name == bench.level?.name or @bench_for(other) == (old self).bench_for(other)
  }

  match bench.level {
    some(level) if bench.is_matched() => _ = @flowers.swap_remove(level.name)
    some(level) => @flowers[level.name] = bench.draft()
    none => @free = bench.draft()
  }
}

// With no level, this gives the free bench.
pub fn Shelf.bench_for(self, level: Level?) -> Bench? {
  Bench.resume(level, if level is some(flower) { try @flowers.get(flower.name) } else { try @free })
}
