import json
import random { Rng }
import ./book
import ./rack { Move, Rack, most_steps }
import ./recipe { Recipe }

fn flower(name: Str) -> Rod {
  (book.levels.first_where(level => level.name == name) else panic("it's in the book")).target()
}

fn copied(name: Str, from: Color, to: Color) -> Text {
  Recoloring { from, to }.rod(flower(name)).description()
}

test "the color changes in cores and coats, and in petals and hearts" {
  expect copied("Daisy", :yellow, :red)
    == "red rod, coated white, 8 of these around (red rod), coated green"
  expect copied("Columbine", :white, :pink)
    == "yellow rod, coated pink, coated violet, 5 of these around "
      + "(yellow rod, coated pink, pinched to 5 points), coated green"
}

test "layers that become one color are one layer, unless a star or a bundle is between them" {
  expect copied("Bullseye", :blue, :white) == "red rod, coated white"
  expect copied("Bullseye", :red, :white) == "white rod, coated blue"
  expect copied("Bullseye", :blue, :red) == "red rod, coated white, coated red"
  expect copied("Edelweiss", :blue, :white)
    == "yellow rod, coated white, pinched to 8 points, coated white, coated aqua"

  red = Rod.plain(:red)
  expect Recoloring { from: :white, to: :red }.rod(red.dipped(:white).dipped(:red)) == red
}

test "a bundle stays when its petal becomes the same as its heart" {
  expect copied("Daisy", :yellow, :white)
    == "white rod, 8 of these around (white rod), coated green"
}

// A plain model, which edits the rod's description and never looks at its record.
fn reworded(description: Str, from: Color, to: Color) -> Text {
  var text = description.replace(from.name, to.name)
  for layer in ["coated {to.name}", "{to.name} rod"] {
    doubled = "{layer}, coated {to.name}"
    while text.contains(doubled) { text = text.replace(doubled, layer) }
  }

  text
}

test "each flower in the book is copied as the model says, in every pair of colors" {
  for level in book.levels {
    for from in Color.all {
      for to in Color.all.filter(color => color != from) {
        expect Recoloring { from, to }.rod(level.target()).description()
          == reworded(level.target().description(), from, to)
      }
    }
  }
}

// With so few colors and counts, rods often melt together or become the same.
const few_colors: List<Color> = [:red, :white, :blue]

fn full_rack(edit chance: Rng) -> Rack {
  var rack = Rack(few_colors[chance.below(3)])
  while rack.steps() < most_steps {
    (color, place) = (few_colors[chance.below(3)], chance.below(rack.rods.size))
    match chance.below(8) {
      0 => rack.take_up(:fresh(color))
      1 => rack.take_up(:rod(place))
      2 => rack.make(:pinch(5))
      3 | 4 => rack.make(:bundle(6, place))
      else => rack.make(:dip(color))
    }
  }

  rack
}

test "a copy of a full rack's rod, and each copy of that, comes back from its recipe" {
  var chance = random.new(each(0..200))
  var rack = full_rack(edit chance)
  for _ in 0..4 {
    colors = rack.in_hand().colors()
    from = colors[chance.below(colors.size)]
    to = few_colors.filter(color => color != from)[chance.below(2)]
    expected = reworded(rack.in_hand().description(), from, to)
    written = json.encode(recipe.of(rack.recolored(Recoloring { from, to })))
    rack = json.decode<Recipe>(written).rack() else panic("it isn't damaged")
    expect rack.in_hand().description() == expected
  }
}
