// The things that there are to work on.
import ./bench { Bench }
import ./book
import ./scores { Scores }
import ./wildflower

pub type Job = pattern(number: Size) | wild(number: Size) | free

pub fn Job.fresh_bench(self) -> Bench {
  claim if self is :wild(number) { result.level?.name == wildflower.name(number) }

  match self {
    :pattern(number) => Bench.for_level(book.levels[number])
    :wild(number) => Bench.for_level(wildflower.level(number))
    :free => Bench.free(:yellow)
  }
}

// The first flower that hasn't been matched.
pub fn first(scores: Scores) -> Job {
  claim if result is :wild(number) { number == first_unmatched_wildflower(scores) }

  :pattern(scores.first_unmatched(book.levels) else return next_wild(scores))
}

// The book is followed page by page, and the wildflowers come after it.
pub fn Job.next(self, scores: Scores) -> Job {
  claim if result is :wild(number) { number == first_unmatched_wildflower(scores) }
  claim if self is :wild(_) { result is :wild(_) }

  if self is :pattern(number) and number + 1 < book.levels.size { return :pattern(number + 1) }
  next_wild(scores)
}

pub fn next_wild(scores: Scores) -> Job { :wild(first_unmatched_wildflower(scores)) }

// The lowest number that has no score. Higher ones may have one.
pub fn first_unmatched_wildflower(scores: Scores) -> Size {
  claim not scores.best.has(wildflower.name(result))
  claim every earlier in 0..result { scores.best.has(wildflower.name(earlier)) }

  var number: Size = 0
  while scores.best.has(wildflower.name(number)) { number += 1 }
  number
}

// Every wildflower that has a score, highest number first. A score that couldn't be read leaves a
// gap, so these may go on past the first that's unmatched.
pub fn scored_wildflowers(scores: Scores) -> List<Size> {
  claim every number: Size {
    result.has(number) == scores.best.has(wildflower.name(number))
  }

  claim every at in 1..result.size { result[at - 1] > result[at] }

  numbers = Set.of(scores.best.keys().filter_map(name => wildflower.number_of(name)))
  numbers.keys().sorted().reversed()
}
