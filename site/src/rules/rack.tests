fn rack_of(moves: [Move]) -> Rack {
  Rack.replay(:yellow, moves) else panic("the test's moves can be made")
}

test "each move takes in the whole rod, and a bundle goes around the chosen earlier one" {
  rack = rack_of([:dip(:red), :pinch(5), :bundle(6, 1)])
  red = Rod.coated(:plain(:yellow), :red)
  expect rack.in_hand() == :bundled(:pinched(red, 5), 6, red)
  expect rack.rods.size == 4
}

test "a repeated dip leaves the rack as one dip does" {
  expect rack_of([:dip(:red), :dip(:red), :pinch(5)]) == rack_of([:dip(:red), :pinch(5)])
}

test "the order of the moves matters" {
  expect rack_of([:dip(:red), :pinch(5)]).in_hand() != rack_of([:pinch(5), :dip(:red)]).in_hand()
}

test "a bundle's heart has to be earlier than the rod in hand" {
  expect Rack.replay(:yellow, [:bundle(6, 0)]) is none
  expect Rack.replay(:yellow, [:dip(:red), :bundle(6, 1)]) is none
  expect Rack.replay(:yellow, [:dip(:red), :bundle(6, 0)]) is not none
}

test "a rod can be worked 14 times and no more" {
  expect Rack.replay(:yellow, List.filled(14, Move.pinch(5))) is not none
  expect Rack.replay(:yellow, List.filled(15, Move.pinch(5))) is none
}

test "a step back restores the rack" {
  var rack = rack_of([:dip(:red), :bundle(6, 0)])
  rack.step_back()
  expect rack == rack_of([:dip(:red)])
}
