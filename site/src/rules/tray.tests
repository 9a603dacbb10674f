import ./book
import ./helpers { dipped }
import ./seats

test "a saved rod whose moves can't be made is left out" {
  tray =
    json.decode<Tray>(`{"canes": [{"name": "Bad", "core": "red", "moves": [{"bundle": [6, 3]}]}]}`)
  expect seats.candidates(tray).is_empty()
}

test "every flower in the book comes back from a saved tray as its target" {
  var tray = Tray {}
  for level in book.levels { tray.keep(level.name, level.solution) }
  expect seats.candidates(json.decode<Tray>(json.encode(tray)))
    == book.levels.reversed().map(level => copy level.target())
}

test "a tray that was saved earlier still reads as the same rods" {
  saved = `
    {"canes": [
      {"name": "Out", "core": "blue", "moves": [{"dip": "white"}], "is_set": false},
      {"name": "In", "core": "yellow", "is_set": true,
        "moves": [{"dip": "red"}, {"pinch": 5}, {"bundle": [6, 1]}]}
    ]}
    `
  tray = json.decode<Tray>(saved)
  red = Rod.coated(:plain(:yellow), :red)
  expect seats.candidates(tray) == [:bundled(:pinched(red, 5), 6, red)]
}

test "one's own rods are numbered apart from the book's, and a repeat takes no number" {
  var tray = Tray {}
  tray.keep_own(dipped(:red, :white))
  tray.keep("Daisy", dipped(:red, :blue))
  tray.canes[0].wants_seat = false
  for coat in [Color.white, :blue, :pink] { tray.keep_own(dipped(:red, coat)) }
  expect tray.canes.map(cane => (cane.name, cane.wants_seat))
    == [("My flower 1", false), ("Daisy", true), ("My flower 2", true)]
}

test "a rod is kept without its spares, and only once, in whatever order it was made" {
  var heart_first = recipe.replay(:yellow, [
    :dip(:green), :fresh(:red), :pinch(5), :fresh(:white), :bundle(6, 3), :dip(:blue),
  ]) else panic("the moves can be made")
  heart_first.take_up(:rod(5))
  petal_first = recipe.replay(:white, [:fresh(:red), :pinch(5), :branch(0, :bundle(6, 2))])
    else panic("the moves can be made")

  var tray = Tray {}
  tray.keep_own(heart_first)
  tray.keep_own(petal_first)
  expect tray.canes == [
    Cane { name: "My flower 1", core: :red, origins: [:pinch(5), :fresh(:white), :bundle(6, 1)] },
  ]
  expect seats.candidates(tray) == [petal_first.in_hand()]

  // Another tab's copy of it is found too.
  other = Cane { name: "Theirs", core: :white, origins: recipe.of(petal_first).origins }
  expect tray.place_of(other) == some(0)
}
