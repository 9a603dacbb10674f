fn dipped(core: Color, coat: Color) -> Rack {
  Rack.replay(core, [:dip(coat)]) else panic("a dip can be made")
}

test "the paperweight gets each rod that's set once, newest first" {
  var tray = Tray {}
  for rack in [
    dipped(:red, :white), dipped(:blue, :white), dipped(:red, :pink), dipped(:red, :white),
  ] {
    tray.keep("Test", rack)
  }

  tray.set(1, false)
  expect tray.canes.size == 3
  expect tray.set_rods() == [:coated(:plain(:red), :pink), :coated(:plain(:red), :white)]
}

test "a saved rod whose moves can't be made is left out" {
  tray =
    json.decode<Tray>(`{"canes": [{"name": "Bad", "core": "red", "moves": [{"bundle": [6, 3]}]}]}`)
  expect tray.set_rods().is_empty()
}
