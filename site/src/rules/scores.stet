// The fewest moves in which the player has matched each level.
import json { Json }
import ./bench { Bench }
import ./level { Grade, Level }

pub data Scores { best: Map<Text, Int> = Map() }
pub Scores is Json

// Only a match is scored, and a worse attempt never replaces a better one.
pub fn Scores.record(edit self, bench: Bench) {
  claim if not bench.is_matched() { identical(self, old self) }
  claim every name, moves in old @best { @best.get(name) is some(now) and now <= moves }
  claim if bench.level is some(level) and bench.is_matched() {
    @best.get(level.name) == some(min(bench.spent, (old @best).get(level.name) else bench.spent))
  }

  level = bench.level else return
  if not bench.is_matched() { return }
  @best[level.name] = min(bench.spent, @best.get(level.name) else bench.spent)
}

pub fn Scores.grade(self, level: Level) -> Grade? { level.grade(try @best.get(level.name)) }

pub fn Scores.stars(self, level: Level) -> Int { @grade(level)?.stars else 0 }

pub fn Scores.first_unmatched(self, levels: [Level]) -> Size? {
  levels.find_where(level => not @best.has(level.name))
}
