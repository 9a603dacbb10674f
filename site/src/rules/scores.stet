// The fewest moves in which the player has matched each level.
import json { Json }
import ./bench { Bench }
import ./level { Grade, Level, stars_earned }

must only panic explicitly

pub data Scores { best: Map<Text, Int> = Map() }
pub Scores is Json

// Only a match is scored, and a worse attempt never replaces a better one.
pub fn Scores.record(edit self, bench: Bench) {
  claim if not bench.is_matched() { identical(self, old self) }
  claim every name, moves in old @best { @best.get(name) is some(now) and now <= moves }
  claim if bench.level is some(level) and bench.is_matched() {
    @best.get(level.name) == some(min(bench.spent, (old @best).get(level.name) else bench.spent))
  }

  // No flower in the book ever loses a star.
  claim every level: Level { @stars(level) >= (old self).stars(level) }

  // A match of one flower never adds to or improves the score of another.
  claim every name: Text {
    name == bench.level?.name or @best.get(name) == (old @best).get(name)
  }

  level = bench.level else return
  if not bench.is_matched() { return }
  @best[level.name] = min(bench.spent, @best.get(level.name) else bench.spent)
}

pub fn Scores.grade(self, level: Level) -> Grade? {
  claim (result is not none) == @best.has(level.name)

  level.grade(try @best.get(level.name))
}

pub fn Scores.stars(self, level: Level) -> Int {
  claim result == if @best.get(level.name) is some(moves) { stars_earned(level, moves) } else { 0 }

  @grade(level)?.stars else 0
}

pub fn Scores.first_unmatched(self, levels: [Level]) -> Size? {
  claim every level in levels[..result else levels.size] { @best.has(level.name) }
  claim if result is some(number) { number < levels.size and not @best.has(levels[number].name) }

  levels.find_where(level => not @best.has(level.name))
}
