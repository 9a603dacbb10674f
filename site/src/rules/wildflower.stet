// Levels that are grown from a number, for when the pattern book runs out.
import random { Rng }
import ./glass { Color }
import ./level { Level, Tools, all_tools }
import ./rack { Move, Rack }
import ./rod { Count }

// `echo` is a pinch with as many points as the last bundle has petals. Any other count would smear
// the petals until they couldn't be read.
type Stage = dip | pinch | bundle | echo

const habits: List<List<Stage>> = [
  [:dip, :pinch, :dip, :dip, :bundle, :dip],
  [:dip, :dip, :bundle, :dip, :echo, :dip],
  [:dip, :bundle, :dip, :bundle, :dip, :dip],
  [:pinch, :dip, :dip, :bundle, :dip, :echo, :dip],
  [:dip, :pinch, :dip, :bundle, :dip, :bundle, :dip],
  [:dip, :bundle, :dip, :bundle, :dip, :echo, :dip],
]

pub fn name(number: Size) -> Text { "Wildflower {number + 1}" }

// Returns none if that isn't a wildflower's name.
pub fn number_of(flower: Str) -> Size? {
  claim every number: Size { (result == some(number)) == (flower == name(number)) }

  shown = try (try flower.strip_prefix("Wildflower ")).to_int()
  if shown < 1 { return none }
  number = try Size.of(shown - 1)
  if name(number) == flower { number } else { none }
}

// Scores are saved under a flower's name, so no two may share one.
pub proof fn each_has_its_own_name(one: Size, other: Size) {
  claim (name(one) == name(other)) == (one == other)
}

// The same number always gives the same flower.
pub fn level(number: Size) -> Level {
  claim result.name == name(number)

  var chance = random.new(number)
  var rack = Rack(pick(edit chance, Color.all))

  // allow(slow-guard): the check only counts a few rods.
  for stage in habits[number % habits.size] { rack.make(grow(edit chance, stage, rack)) }
  note = "Nobody designed this one. It grew from its number, and there's always another."
  Level.of(name(number), note, tools_for(edit chance, rack.moves()), rack)
    else panic("the tools were chosen for these moves")
}

fn grow(edit chance: Rng, stage: Stage, rack: Rack) -> Move {
  // Small flowers have few points and petals, so that they can still be counted once they've
  // shrunk.
  counts: List<Count> = if rack.steps() < 2 { [4, 5, 6] } else { [5, 6, 8] }
  match stage {
    :dip => :dip(pick(edit chance, best_coats(rack)))
    :pinch => :pinch(pick(edit chance, counts))
    :bundle => :bundle(pick(edit chance, counts), chance.below(rack.steps()))
    :echo =>
      :pinch(rack.moves().filter_map(petals_of).last() else panic("an echo follows a bundle"))
  }
}

fn petals_of(move: Move) -> Count? {
  if move is :bundle(petals, _) { petals } else { none }
}

// A coat is never a color that it would touch. Where there's a choice, it's light on dark or dark
// on light, and then it's a color that the flower doesn't have yet.
fn best_coats(rack: Rack) -> List<Color> {
  showing = Color.all.filter(color => rack.in_hand().shows_outside(color))
  visible = Color.all.filter(color => not showing.has(color))
  bold = preferring(visible, color => showing.all(under => is_light(under) != is_light(color)))
  preferring(bold, color => color != rack.core and not rack.moves().has(:dip(color)))
}

fn preferring(colors: [Color], is_better: fn(Color) -> Bool) -> List<Color> {
  if colors.any(is_better) { colors.filter(is_better) } else { colors }
}

fn is_light(color: Color) -> Bool { color is :white | :yellow | :pink | :aqua }

// The tools that the moves need, among about half of the others.
fn tools_for(edit chance: Rng, moves: [Move]) -> Tools {
  bundled = moves.filter_map(petals_of)
  Tools {
    pots: all_tools.pots.filter(color => moves.has(:dip(color)) or chance.chance(0.5)),
    molds: all_tools.molds.filter(points => moves.has(:pinch(points)) or chance.chance(0.5)),
    bundles: all_tools.bundles.filter(petals => bundled.has(petals) or chance.chance(0.5)),
  }
}

fn pick<T: Copy>(edit chance: Rng, choices: [T]) -> T { choices[chance.below(choices.size)] }
