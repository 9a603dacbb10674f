// The pattern book: every level, in the order that they teach the craft.
import ./glass { Color }
import ./level { Level, Tools, all_but_taking_up, all_tools }
import ./recipe { Origin }

// This runs while the page is built, so a level that breaks a rule stops the build.
fn page(name: Str, note: Str, tools: Tools, core: Color, origins: [Origin]) -> Level {
  solution = recipe.replay(core, origins) else panic("a level's moves can be made")
  Level.of(name, note, tools, solution) else panic("a level offers the tools that it needs")
}

// Progress is saved under a level's name, so renaming one loses its score.
pub const levels: List<Level> = [
  page(
    "Bullseye",
    "Dip the rod to coat it. Read the target from its center outward.",
    Tools { pots: [:white, :red, :blue] },
    :red,
    [:dip(:white), :dip(:blue)],
  ),
  page(
    "Periwinkle",
    "A pinch presses every layer into a star, right down to the core.",
    Tools { pots: [:white, :violet, :aqua], molds: [5, 6] },
    :yellow,
    [:dip(:white), :dip(:violet), :pinch(5)],
  ),
  page(
    "Daisy",
    "A bundle cuts your rod into petals, and sets them around an earlier rod.",
    Tools { pots: [:white, :pink, :green], bundles: [6, 8] },
    :yellow,
    [:dip(:white), :bundle(8, 0), :dip(:green)],
  ),
  page(
    "Edelweiss",
    "A coat is always round, so a layer is only a star if it was there for the pinch.",
    Tools { pots: [:white, :blue, :aqua], molds: [5, 6, 8] },
    :yellow,
    [:dip(:white), :pinch(8), :dip(:blue), :dip(:aqua)],
  ),
  page(
    "Forget-me-not",
    "Look closely at the heart. It's one of the rods that you make on the way to a petal.",
    Tools { pots: [:white, :violet, :blue, :aqua], bundles: [4, 5, 6] },
    :yellow,
    [:dip(:white), :dip(:aqua), :bundle(5, 1), :dip(:blue)],
  ),
  page(
    "Rosetta",
    "Venice has made this chevron since the 1400s, with more than one trip to the mold.",
    Tools { pots: [:white, :red, :blue, :green], molds: [6, 8, 12] },
    :aqua,
    [:dip(:white), :pinch(12), :dip(:red), :dip(:white), :pinch(12), :dip(:blue)],
  ),
  page(
    "Cherry blossom",
    "Start with one petal, and work out how that was made.",
    Tools { pots: [:white, :red, :pink, :aqua], molds: [5, 6, 8], bundles: [4, 5, 6] },
    :red,
    [:pinch(6), :dip(:white), :dip(:pink), :bundle(5, 1), :dip(:aqua)],
  ),
  page(
    "Poinsettia",
    "A whole bundle can go in the mold too, and every petal bends with it.",
    Tools { pots: [:white, :red, :pink, :green], molds: [5, 6, 8], bundles: [5, 6, 8] },
    :yellow,
    [:dip(:red), :bundle(6, 0), :dip(:white), :pinch(6), :dip(:green)],
  ),
  page(
    "Sunflower",
    "The heart and the petals began alike. Where did they part?",
    Tools { pots: [:white, :yellow, :red, :blue, :green], molds: [6, 8, 12], bundles: [6, 8, 12] },
    :yellow,
    [:dip(:red), :dip(:yellow), :bundle(12, 1), :dip(:green), :pinch(12), :dip(:blue)],
  ),
  page(
    "Hydrangea",
    "Each petal is a flower of its own. Zoom in on the target to count.",
    Tools { pots: [:white, :pink, :violet, :blue, :aqua], bundles: [4, 5, 6, 8] },
    :white,
    [:dip(:pink), :bundle(4, 0), :dip(:violet), :bundle(6, 2), :dip(:aqua), :dip(:white)],
  ),
  page(
    "Star jasmine",
    "Petals needn't be round. The next coat fills whatever gaps they leave.",
    Tools { pots: [:white, :pink, :blue, :aqua, :green], molds: [4, 5, 6], bundles: [5, 6, 8] },
    :yellow,
    [:dip(:pink), :dip(:white), :pinch(5), :bundle(6, 1), :dip(:green), :dip(:white), :dip(:pink)],
  ),
  page(
    "Passionflower",
    "The target may be turned any way round. Only its layers and its counts matter.",
    Tools {
      pots: [:white, :yellow, :violet, :blue, :aqua],
      molds: [5, 6, 12],
      bundles: [5, 8, 12],
    },
    :green,
    [
      :dip(:yellow), :pinch(6), :dip(:violet), :dip(:white), :bundle(12, 3), :dip(:blue),
      :pinch(12), :dip(:aqua),
    ],
  ),
  page(
    "Lotus",
    "Every pot is hot now, and most of them are the wrong one.",
    Tools { pots: Color.all, molds: [4, 6, 8], bundles: [4, 6, 8] },
    :yellow,
    [
      :dip(:red), :pinch(8), :dip(:white), :dip(:pink), :bundle(8, 3), :dip(:violet), :pinch(8),
      :dip(:aqua),
    ],
  ),
  page("Rose window", "Two bundles, and two hearts to tell apart.", all_but_taking_up, :red, [
    :dip(:yellow), :pinch(4), :dip(:blue), :bundle(6, 1), :dip(:white), :dip(:red), :bundle(8, 5),
    :dip(:blue), :dip(:yellow),
  ]),
  page("Queen Anne's lace", "A flower of flowers of flowers.", all_but_taking_up, :violet, [
    :dip(:white), :bundle(5, 0), :dip(:green), :bundle(6, 1), :dip(:yellow), :dip(:blue),
    :bundle(6, 3), :dip(:white), :pinch(6),
  ]),
  page(
    "Millefiori",
    "A thousand flowers. Take your time, and find the smallest one first.",
    all_but_taking_up,
    :yellow,
    [
      :dip(:red), :dip(:white), :pinch(6), :dip(:blue), :bundle(8, 2), :dip(:aqua), :dip(:white),
      :bundle(8, 6), :dip(:pink), :pinch(8), :dip(:violet),
    ],
  ),
  page(
    "Marguerite",
    "These petals have no heart in them. Make the heart first, and then take up a fresh rod, from under the rack, to bundle around it.",
    Tools { pots: [:white, :yellow, :red, :green], bundles: [6, 8], takes_up: true },
    :yellow,
    [:dip(:red), :fresh(:white), :bundle(8, 1), :dip(:green)],
  ),
  page(
    "Columbine",
    "The heart and the petals begin alike, so make that rod just once. Press it on the rack to take it up again, which isn't a move.",
    Tools {
      pots: [:white, :violet, :blue, :green],
      molds: [5, 6],
      bundles: [5, 6],
      takes_up: true,
    },
    :yellow,
    [:dip(:white), :pinch(5), :branch(1, :dip(:violet)), :bundle(5, 2), :dip(:green)],
  ),
  page(
    "Anemone",
    "Find the center of the heart, and then of a petal. Each is a rod to start from.",
    Tools {
      pots: [:white, :yellow, :red, :violet, :blue, :aqua],
      molds: [6, 8, 12],
      bundles: [5, 6, 8],
      takes_up: true,
    },
    :blue,
    [
      :dip(:yellow), :pinch(12), :dip(:violet), :fresh(:white), :dip(:red), :bundle(8, 3),
      :dip(:aqua),
    ],
  ),
  page(
    "Dahlia",
    "This heart is a flower too, and it needs two rods of its own.",
    Tools {
      pots: [:white, :yellow, :red, :pink, :violet, :blue, :green],
      molds: [6, 8, 12],
      bundles: [6, 8, 12],
      takes_up: true,
    },
    :yellow,
    [
      :dip(:red), :fresh(:white), :bundle(12, 1), :fresh(:violet), :dip(:pink), :bundle(12, 3),
      :dip(:blue), :pinch(12), :dip(:green),
    ],
  ),
  page(
    "Borage",
    "One star is in both the heart and the petals. How much of the work can they share?",
    Tools {
      pots: [:white, :yellow, :pink, :violet, :blue, :aqua],
      molds: [4, 5, 6],
      bundles: [5, 6, 8],
      takes_up: true,
    },
    :violet,
    [
      :dip(:white), :pinch(5), :dip(:pink), :dip(:yellow), :branch(2, :dip(:blue)), :bundle(5, 4),
      :dip(:aqua), :dip(:white),
    ],
  ),
  page(
    "Water lily",
    "Two rings of petals, which begin alike and end differently.",
    Tools { pots: Color.all, molds: [4, 6, 8], bundles: [4, 6, 8], takes_up: true },
    :yellow,
    [
      :fresh(:red), :dip(:pink), :bundle(8, 0), :dip(:blue), :branch(2, :dip(:white)),
      :bundle(8, 4), :dip(:aqua), :pinch(8), :dip(:blue), :dip(:white),
    ],
  ),
  page("Primrose posy", "Two kinds of blossom, with the same eye.", all_tools, :red, [
    :dip(:yellow), :pinch(5), :fresh(:violet), :dip(:pink), :bundle(5, 2), :fresh(:white),
    :bundle(5, 2), :dip(:blue), :dip(:aqua), :bundle(6, 5), :dip(:green), :dip(:yellow),
  ]),
  page(
    "Bouquet",
    "Twelve parts, with room for just two spares. Plan it before you light the furnace.",
    all_tools,
    :green,
    [
      :dip(:yellow), :pinch(8), :fresh(:aqua), :dip(:white), :bundle(8, 2), :dip(:violet),
      :fresh(:pink), :bundle(6, 1), :dip(:red), :pinch(6), :dip(:white), :bundle(6, 6), :dip(:blue),
      :dip(:pink),
    ],
  ),
]
