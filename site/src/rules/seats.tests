import ./book
import ./helpers { dipped }

test "the paperweight gets each rod that's set once, newest first" {
  var tray = Tray {}
  for rack in [
    dipped(:red, :white), dipped(:blue, :white), dipped(:red, :pink), dipped(:red, :white),
  ] {
    tray.keep("Test", rack)
  }

  switch(edit tray, tray.canes[1], false)
  expect tray.canes.size == 3
  expect candidates(tray) == [:coated(:plain(:red), :pink), :coated(:plain(:red), :white)]
}

const bullseye = book.levels[0].solution

fn listed(tray: Tray) -> List<Text> {
  has_seat = marks(tray)
  List.filled_by(tray.canes.size, at => {
    rod = tray.canes[at].rod() else panic("it isn't damaged")
    "{tray.canes[at].name}: {rod.description()}{if has_seat[at] { "" } else { " (out)" }}"
  })
}

test "a copy is kept as the next of one's own rods, even if it's plain or its own heart" {
  (own, daisy) = (dipped(:red, :white), book.levels[2])
  var tray = Tray {}
  tray.keep_own(own)
  switch(edit tray, tray.canes[0], false)
  keep_copy(edit tray, own, Recoloring { from: :white, to: :red })
  keep_copy(edit tray, daisy.solution, Recoloring { from: :white, to: :yellow })
  expect listed(tray) == [
    "My flower 1: red rod, coated white (out)",
    "My flower 2: red rod",
    "My flower 3: yellow rod, 8 of these around (yellow rod), coated green",
  ]
}

test "a copy that's in the tray already keeps its name, and only moves if it has no seat" {
  var tray = Tray {}
  tray.keep("Bullseye", bullseye)
  green = bullseye.recolored(Recoloring { from: :blue, to: :green })
  tray.keep_own(green)
  (first, second) = (
    "Bullseye: red rod, coated white, coated blue",
    "My flower 1: red rod, coated white, coated green",
  )

  keep_copy(edit tray, green, Recoloring { from: :green, to: :blue })
  expect listed(tray) == [first, second]
  switch(edit tray, tray.canes[0], false)
  keep_copy(edit tray, green, Recoloring { from: :green, to: :blue })
  expect listed(tray) == [second, first]
}

test "a copy that melts into a rod from the bench is that rod" {
  var tray = Tray {}
  tray.keep_own(dipped(:red, :white))
  keep_copy(edit tray, bullseye, Recoloring { from: :blue, to: :white })
  expect listed(tray) == ["My flower 1: red rod, coated white"]
}
