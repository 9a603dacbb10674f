import ./recipe { Origin }

fn level_of(tools: Tools, moves: [Origin]) -> Level? {
  Level.of("Test", "", tools, try recipe.replay(:yellow, moves))
}

test "a level is refused unless it offers every tool that its target needs" {
  moves: List<Origin> = [:dip(:red), :pinch(5), :bundle(6, 0)]
  expect level_of(Tools { pots: [:red], molds: [5], bundles: [6] }, moves) is not none
  expect level_of(Tools { pots: [:blue], molds: [5], bundles: [6] }, moves) is none
  expect level_of(Tools { pots: [:red], molds: [6], bundles: [6] }, moves) is none
  expect level_of(Tools { pots: [:red], molds: [5], bundles: [5] }, moves) is none
}

test "a target can't have a rod that's its own heart" {
  expect level_of(all_but_taking_up, [:bundle(6, 0)]) is none
  expect level_of(all_but_taking_up, [:dip(:red), :bundle(6, 1)]) is none
  expect level_of(all_but_taking_up, [:dip(:red), :bundle(6, 0)]) is not none
}

test "a target can't be the plain rod" {
  expect level_of(all_but_taking_up, [:dip(:yellow)]) is none
}

test "equaling the count isn't beating it" {
  level =
    level_of(all_but_taking_up, [:dip(:red), :dip(:red), :pinch(5)]) else panic("it's a level")
  expect level.fewest_moves() == 2 and level.count_to_beat() == 4
  expect [2, 3, 4, 5].map(moves => level.grade(moves).stars) == [3, 2, 1, 1]
}

test "the count allows one more slip from seven moves up" {
  levels = [1, 6, 7, 8, 14].filter_map(
    steps => level_of(all_but_taking_up, List.filled(steps, Origin.pinch(5)))
  )
  expect levels.map(level => level.count_to_beat()) == [3, 8, 10, 11, 17]
  expect [6, 7, 8, 9].map(moves => levels[1].grade(moves).stars) == [3, 2, 1, 1]
  expect [7, 8, 9, 10].map(moves => levels[2].grade(moves).stars) == [3, 2, 2, 1]
}

test "a level is refused if it needs taking up or a pot that isn't offered, or has a spare" {
  apart: List<Origin> = [:fresh(:white), :bundle(6, 0)]
  tools = Tools { pots: [:white], bundles: [6], takes_up: true }
  expect level_of(tools, apart)?.fewest_moves() == some(1)
  expect level_of(Tools { ..tools, takes_up: false }, apart) is none
  expect level_of(Tools { ..tools, pots: [:red] }, apart) is none
  expect level_of(tools, [:dip(:white), :fresh(:white), :bundle(6, 0)]) is none
}
