import ./book

fn dipped(core: Color, coat: Color) -> Rack {
  recipe.replay(core, [:dip(coat)]) else panic("a dip can be made")
}

test "the paperweight gets each rod that's set once, newest first" {
  var tray = Tray {}
  for rack in [
    dipped(:red, :white), dipped(:blue, :white), dipped(:red, :pink), dipped(:red, :white),
  ] {
    tray.keep("Test", rack)
  }

  tray.set(1, false)
  expect tray.canes.size == 3
  expect tray.set_rods() == [:coated(:plain(:red), :pink), :coated(:plain(:red), :white)]
}

test "a saved rod whose moves can't be made is left out" {
  tray =
    json.decode<Tray>(`{"canes": [{"name": "Bad", "core": "red", "moves": [{"bundle": [6, 3]}]}]}`)
  expect tray.set_rods().is_empty()
}

test "every flower in the book comes back from a saved tray as its target" {
  var tray = Tray {}
  for level in book.levels { tray.keep(level.name, level.solution) }
  expect json.decode<Tray>(json.encode(tray)).set_rods()
    == book.levels.reversed().map(level => copy level.target())
}

test "a tray that was saved earlier still reads as the same rods" {
  saved = `
    {"canes": [
      {"name": "Out", "core": "blue", "moves": [{"dip": "white"}], "is_set": false},
      {"name": "In", "core": "yellow", "is_set": true,
        "moves": [{"dip": "red"}, {"pinch": 5}, {"bundle": [6, 1]}]}
    ]}
    `
  tray = json.decode<Tray>(saved)
  red = Rod.coated(:plain(:yellow), :red)
  expect tray.set_rods() == [:bundled(:pinched(red, 5), 6, red)]
}

test "one's own rods are numbered apart from the book's, and a repeat takes no number" {
  var tray = Tray {}
  tray.keep_own(dipped(:red, :white))
  tray.keep("Daisy", dipped(:red, :blue))
  tray.set(0, false)
  for coat in [Color.white, :blue, :pink] { tray.keep_own(dipped(:red, coat)) }
  expect tray.canes.map(cane => (cane.name, cane.is_set))
    == [("My flower 1", false), ("Daisy", true), ("My flower 2", true)]
}

test "a rod is kept without its spares, and only once, in whatever order it was made" {
  var heart_first = recipe.replay(:yellow, [
    :dip(:green), :fresh(:red), :pinch(5), :fresh(:white), :bundle(6, 3), :dip(:blue),
  ]) else panic("the moves can be made")
  heart_first.take_up(:rod(5))
  petal_first = recipe.replay(:white, [:fresh(:red), :pinch(5), :branch(0, :bundle(6, 2))])
    else panic("the moves can be made")

  var tray = Tray {}
  tray.keep_own(heart_first)
  tray.keep_own(petal_first)
  expect tray.canes
    == [Cane { name: "My flower 1", core: :red, moves: [:pinch(5), :fresh(:white), :bundle(6, 1)] }]
  expect tray.set_rods() == [petal_first.in_hand()]

  // Another tab's copy of it is found too.
  other = Cane { name: "Theirs", core: :white, moves: recipe.of(petal_first).moves }
  expect tray.place_of(other) == some(0)
}
