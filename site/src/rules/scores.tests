import ./book

// A match of one of the book's flowers, after some moves that were undone.
fn match_of(number: Size, slips: Size) -> Bench {
  level = book.levels[number]
  var bench = Bench.for_level(level)
  for _ in 0..slips {
    _ = bench.make(level.solution.moves()[0])
    bench.undo()
  }

  for move in level.solution.moves() { _ = bench.make(move) }
  bench
}

test "each flower keeps its own best, whatever is matched before or after it" {
  var scores = Scores {}
  for (number, slips) in [(2, 5), (0, 1), (2, 1), (15, 0), (0, 3)] {
    scores.record(match_of(number, slips))
  }

  expect json.encode(scores) == `{"best":{"Daisy":4,"Bullseye":3,"Millefiori":11}}`
  expect [0, 1, 2, 15].map(number => scores.stars(book.levels[number])) == [2, 0, 2, 3]
  expect scores.first_unmatched(book.levels) == some(1)
}
