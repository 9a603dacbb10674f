import ./recipe { Origin }

fn rack_of(moves: [Origin]) -> Rack {
  recipe.replay(:yellow, moves) else panic("the test's moves can be made")
}

test "each move takes in the whole rod, and a bundle goes around the chosen earlier one" {
  rack = rack_of([:dip(:red), :pinch(5), :bundle(6, 1)])
  red = Rod.coated(:plain(:yellow), :red)
  expect rack.in_hand() == :bundled(:pinched(red, 5), 6, red)
  expect rack.rods.size == 4
}

test "a repeated dip leaves the rack as one dip does" {
  expect rack_of([:dip(:red), :dip(:red), :pinch(5)]) == rack_of([:dip(:red), :pinch(5)])
}

test "the order of the moves matters" {
  expect rack_of([:dip(:red), :pinch(5)]).in_hand() != rack_of([:pinch(5), :dip(:red)]).in_hand()
}

test "a bundle's heart has to be another rod than the one in hand" {
  expect not rack_of([]).allows(:bundle(6, 0))
  expect not rack_of([:dip(:red)]).allows(:bundle(6, 1))
  expect rack_of([:dip(:red)]).allows(:bundle(6, 0))
}

test "a rod can be worked 14 times and no more" {
  expect recipe.replay(:yellow, List.filled(14, Origin.pinch(5))) is not none
  expect recipe.replay(:yellow, List.filled(15, Origin.pinch(5))) is none
}

test "a step back restores the rack" {
  var rack = rack_of([:dip(:red), :bundle(6, 0)])
  rack.step_back()
  expect rack == rack_of([:dip(:red)])
}

test "a move works on the rod that was taken up, and any other can be its heart" {
  var rack = rack_of([:dip(:red)])
  rack.take_up(:fresh(:white))
  rack.take_up(:rod(0))
  expect [0, 1, 2, 3].map(heart => rack.allows(:bundle(6, heart))) == [false, true, true, false]
  rack.make(:bundle(6, 2))
  expect rack.in_hand() == :bundled(:plain(:yellow), 6, :plain(:white))
  expect rack.held == 3 and rack.steps() == 2
}

test "a rod that's made again, or taken fresh again, is the one that's already there" {
  before = rack_of([:dip(:red), :fresh(:white), :pinch(5)])
  var rack = copy before
  rack.take_up(:fresh(:yellow))
  rack.make(:dip(:red))
  expect rack.rods == before.rods and rack.held == 1
}

test "a step back takes up the newest rod, or removes it and takes up its source" {
  var rack = rack_of([:dip(:white), :pinch(5), :branch(1, :dip(:violet)), :fresh(:blue)])
  var seen = List<(Int, Int)>()
  while rack.rods.size > 1 {
    rack.step_back()
    seen.push((rack.rods.size, rack.held))
  }

  expect seen == [(4, 3), (3, 1), (3, 2), (2, 1), (1, 0)]
}

test "plain rods aren't steps, and a full rack still takes one" {
  var rack = rack_of([Origin.fresh(:red)] + List.filled(14, Origin.pinch(5)))
  rack.take_up(:fresh(:blue))
  expect rack.rods.size == 17 and rack.steps() == 14 and not rack.allows(:dip(:red))
}
