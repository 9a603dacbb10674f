import ./book
import ./recipe

fn daisy_from(draft: Str) -> Bench? {
  json.decode<Shelf>(`{"flowers":{"Daisy":` + draft + `}}`).bench_for(book.levels[2])
}

test "a shelf that was saved earlier still gives the same bench" {
  bench = daisy_from(`{"core":"yellow","moves":[{"dip":"white"}],"spent":3,"has_hint":true}`)
    else panic("it's on the shelf")
  expect bench.rack.in_hand() == :coated(:plain(:yellow), :white) and bench.spent == 3
  expect bench.hint() == some(:make(:bundle(8, 0)))
}

test "a draft that couldn't have been left at this flower is passed over" {
  solution = `{"dip":"white"},{"bundle":[8,0]},{"dip":"green"}`
  expect daisy_from(
    each(
      `{"core":"red","moves":[],"spent":0,"has_hint":false}`,
      `{"core":"yellow","moves":[{"fresh":"white"}],"spent":0,"has_hint":false}`,
      `{"core":"yellow","moves":[{"dip":"white"}],"held":0,"spent":1,"has_hint":false}`,
      `{"core":"yellow","moves":[{"dip":"red"}],"spent":1,"has_hint":false}`,
      `{"core":"yellow","moves":[{"bundle":[8,0]}],"spent":1,"has_hint":false}`,
      `{"core":"yellow","moves":[{"dip":"white"}],"spent":0,"has_hint":false}`,
      `{"core":"yellow","moves":[{"dip":"white"}],"spent":1,"has_hint":true}`,
      `{"core":"yellow","moves":[` + solution + `],"spent":3,"has_hint":false}`,
      `{"core":"yellow","moves":[` + solution + `,{"dip":"pink"}],"spent":4,"has_hint":false}`,
    )
  ) is none
}

fn plain_draft(spent: Int, cleared_moves: Str) -> Text {
  `{"core":"yellow","moves":[],"has_hint":false,"spent":`
    + "{spent}"
    + `,"cleared":{"core":"blue","moves":[`
    + cleared_moves
    + `]}}`
}

fn free_from(draft: Str) -> Bench? { json.decode<Shelf>(`{"free":` + draft + `}`).bench_for(none) }

test "a cleared rod is read back only if Start over could have left it there" {
  dip = `{"dip":"white"}`
  expect free_from(plain_draft(0, dip))?.cleared == recipe.replay(:blue, [:dip(:white)])
  expect daisy_from(plain_draft(0, dip)) is none and free_from(plain_draft(1, dip)) is none
  expect free_from(plain_draft(0, each("", `{"pinch":7}`, `{"bundle":[8,0]}`))) is none
}

test "a rack comes back whole, with the same rod in hand" {
  var bench = Bench.free(:yellow), shelf = Shelf {}
  expect bench.make(:dip(:red)) and bench.take_up(:fresh(:white)) and bench.take_up(:rod(0))
  expect bench.make(:bundle(6, 2)) and bench.take_up(:rod(1))
  if each(false, true) { bench.start_over() }
  shelf.put(bench)
  expect json.decode<Shelf>(json.encode(shelf)).bench_for(none) == some(bench)
}
