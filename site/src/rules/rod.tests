const yellow = Rod.plain(:yellow)

test "a second coat of one color adds nothing to the record" {
  expect yellow.dipped(:red).dipped(:red) == :coated(yellow, :red)
  expect yellow.dipped(:yellow) == yellow
}

test "coats of one color stay apart if anything comes between them" {
  red = yellow.dipped(:red)
  expect red.dipped(:white).dipped(:red) == :coated(:coated(red, :white), :red)
  expect Rod.pinched(red, 5).dipped(:red) == :coated(:pinched(red, 5), :red)
  expect Rod.bundled(red, 6, yellow).dipped(:red) == :coated(:bundled(red, 6, yellow), :red)
}

test "a description reads from the inside out" {
  flower = Rod.bundled(:pinched(yellow.dipped(:red), 5), 6, yellow)
  expect flower.description()
    == "yellow rod, coated red, pinched to 5 points, 6 of these around (yellow rod)"
}

test "a bundle shows the outside of both its petals and its heart" {
  flower = Rod.bundled(:pinched(yellow.dipped(:blue).dipped(:red), 5), 6, yellow)
  expect Color.all.filter(color => flower.shows_outside(color)) == [:yellow, :red]
}

test "a rod's colors are each named once, from the inside out, with those of its heart" {
  flower = Rod.bundled(:pinched(yellow.dipped(:red), 5), 6, Rod.plain(:blue).dipped(:yellow))
  expect flower.dipped(:white).dipped(:red).colors() == [:yellow, :red, :blue, :white]
}
