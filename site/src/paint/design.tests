import ../rules/book
import ../rules/recipe

test "Rearrange turns through the first 48 rods, and never brings in a later one" {
  var rods = List<Rod>()
  for color in Color.all {
    for points in 4..=12 { rods.push(:pinched(:plain(color), points)) }
  }

  expect Design {}.arrange(rods) == rods[..48]
  expect Design { shift: 50 }.arrange(rods) == rods[2..48] + rods[..2]
  expect Design { shift: 4 }.arrange(rods[..3]) == [rods[1], rods[2], rods[0]]
  expect Design { shift: 1 }.arrange([]).is_empty()
}

const bullseye = book.levels[0].solution

fn listed(tray: Tray) -> List<Text> {
  seats = seated(tray)
  List.filled_by(tray.canes.size, at => {
    rod = tray.canes[at].rod() else panic("it isn't damaged")
    "{tray.canes[at].name}: {rod.description()}{if seats[at] { "" } else { " (out)" }}"
  })
}

test "a copy is kept as the next of one's own rods, even if it's plain or its own heart" {
  (dipped, daisy) = (recipe.replay(:red, [:dip(:white)]) else panic("it's a dip"), book.levels[2])
  var tray = Tray {}
  tray.keep_own(dipped)
  tray.set(0, false)
  Design {}.keep_copy(edit tray, dipped, Recoloring { from: :white, to: :red })
  Design {}.keep_copy(edit tray, daisy.solution, Recoloring { from: :white, to: :yellow })
  expect listed(tray) == [
    "My flower 1: red rod, coated white (out)",
    "My flower 2: red rod",
    "My flower 3: yellow rod, 8 of these around (yellow rod), coated green",
  ]
}

test "a copy that's in the tray already keeps its name, and only moves if it has no seat" {
  var tray = Tray {}
  tray.keep("Bullseye", bullseye)
  green = bullseye.recolored(Recoloring { from: :blue, to: :green })
  tray.keep_own(green)
  (first, second) = (
    "Bullseye: red rod, coated white, coated blue",
    "My flower 1: red rod, coated white, coated green",
  )

  Design {}.keep_copy(edit tray, green, Recoloring { from: :green, to: :blue })
  expect listed(tray) == [first, second]
  tray.set(0, false)
  Design {}.keep_copy(edit tray, green, Recoloring { from: :green, to: :blue })
  expect listed(tray) == [second, first]
}

test "a copy that melts into a rod from the bench is that rod" {
  var tray = Tray {}
  tray.keep_own(recipe.replay(:red, [:dip(:white)]) else panic("it's a dip"))
  Design {}.keep_copy(edit tray, bullseye, Recoloring { from: :blue, to: :white })
  expect listed(tray) == ["My flower 1: red rod, coated white"]
}
