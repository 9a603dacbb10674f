import codec
import sha256
import ./bench { Bench }

fn expect_fair(number: Size) {
  flower = level(number)
  var bench = Bench.for_level(flower)
  for move in flower.solution.moves() {
    if move is :dip(color) { expect not bench.rack.in_hand().shows_outside(color) }
    expect bench.make(move)
  }

  expect bench.is_matched() and bench.spent >= 6
}

test "any wildflower can be made at its bench, and hides no coat" (number: u32) {
  expect_fair(number)
}

test "the first 500 wildflowers are fair, and all differ" {
  var seen = Set<Text>()
  for number in 0..500 {
    expect_fair(number)
    seen.add(level(number).target().description())
  }

  expect seen.size == 500
}

// Players' scores are saved under these numbers. If one of the next two tests fails, their stars
// would go to flowers that they've never seen, so change the code and not the test.
fn recipe(number: Size) -> (Color, List<Move>) {
  solution = level(number).solution
  (solution.core, solution.moves())
}

test recipe {
  0      => (:violet, [:dip(:pink), :pinch(4), :dip(:blue), :dip(:aqua), :bundle(8, 1), :dip(:green)])
  1      => (:blue, [:dip(:pink), :dip(:violet), :bundle(6, 1), :dip(:white), :pinch(6), :dip(:red)])
  2      => (:white, [:dip(:blue), :bundle(4, 0), :dip(:aqua), :bundle(5, 1), :dip(:red), :dip(:pink)])
  999999 => (
    :red,
    [:pinch(4), :dip(:aqua), :dip(:green), :bundle(5, 1), :dip(:pink), :pinch(5), :dip(:blue)],
  )
}

test "the first 500 numbers grow the flowers that they always have" {
  targets = List.filled_by(500, number => level(number).target().description())
  expect codec.hex(sha256.sha256(targets.join("\n")))
    == "21743b9aea7993ba6cba42cd96810676e9b51eaaebc084dcf1b4b0925183ed8d"
}
