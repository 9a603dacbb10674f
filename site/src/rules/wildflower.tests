import ./bench { Bench }

fn expect_fair(number: Size) {
  flower = level(number)
  var bench = Bench.for_level(flower)
  for move in flower.solution.moves {
    if move is :dip(color) { expect not bench.rack.in_hand().shows_outside(color) }
    expect bench.make(move)
  }

  expect bench.is_matched() and bench.spent >= 6
}

test "any wildflower can be made at its bench, and hides no coat" (number: u32) {
  expect_fair(number)
}

test "the first 500 wildflowers are fair, and all differ" {
  var seen = Set<Text>()
  for number in 0..500 {
    expect_fair(number)
    seen.add(level(number).target().description())
  }

  expect seen.size == 500
}
