fn having_matched(names: [Text]) -> Scores { Scores { best: Map.of(names, name => (name, 20)) } }

test "the page opens at the first flower that hasn't been matched, in the book or beyond it" {
  names = book.levels.map(level => level.name)
  expect first(Scores {}) == :pattern(0)
  expect first(having_matched(["Bullseye", "Daisy", "Wildflower 1"])) == :pattern(1)
  expect first(having_matched(names[..15])) == :pattern(15)
  expect first(having_matched(names[..16] + ["Wildflower 1"])) == :pattern(16)
  expect first(having_matched(names)) == :wild(0)
  expect first(having_matched(names + ["Wildflower 1", "Wildflower 3"])) == :wild(1)
}

test "the next flower is the next page, and then the next wildflower" {
  scores = having_matched(["Periwinkle", "Wildflower 1", "Wildflower 2"])
  expect [Job.pattern(0), :pattern(14), :pattern(15), :pattern(23), :wild(0)].map(
    job => job.next(scores)
  ) == [:pattern(1), :pattern(15), :pattern(16), :wild(2), :wild(2)]
}

test "each job's bench has that job's flower" {
  expect [Job.pattern(0), :pattern(15), :wild(0), :wild(41), :free].map(
    job => job.fresh_bench().level?.name else "nothing"
  ) == ["Bullseye", "Millefiori", "Wildflower 1", "Wildflower 42", "nothing"]
}

test "the scored wildflowers are in order of number, with no other flower among them" {
  names: List<Text> = [
    "Wildflower 9", "Daisy", "Wildflower 10", "Wildflower 1", "Wildflower 02", "Wildflower 0",
  ]
  expect scored_wildflowers(having_matched(names)) == [9, 8, 0]
  expect scored_wildflowers(having_matched(["Wildflower {Int.min_value()}", "Wildflower +2"]))
    .is_empty()
}
