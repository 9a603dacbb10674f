test "a straight rack is written as it always has been, and a branch says where it's from" {
  straight = `{"core":"red","moves":[{"dip":"white"},{"pinch":5},{"bundle":[6,1]}]}`
  apart = `{"core":"red","moves":[{"fresh":"blue"},{"branch":[0,{"bundle":[6,1]}]}],"held":1}`
  for (text, in_hand) in [
    (
      straight,
      "red rod, coated white, pinched to 5 points, 6 of these around (red rod, coated white)",
    ),
    (apart, "blue rod"),
  ] {
    rack = json.decode<Recipe>(text).rack() else panic("it isn't damaged")
    expect rack.in_hand().description() == in_hand and json.encode(of(rack)) == text
  }
}

test "a recipe that names a rod that isn't there is refused" {
  expect Recipe { core: :red, origins: [:dip(:white)], held: 2 }.rack() is none
  expect replay(:red, [:branch(1, :dip(:white))]) is none
}
