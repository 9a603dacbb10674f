// A rod is a nested record of colors and shapes. The record has no angle and no size in it, so
// neither can matter: two rods match when their records are equal.
import ./glass { Color }

// How many points a star has, or how many petals a bundle has.
pub type Count = Int where 4 <= it <= 12

pub type Rod =
  | plain(color: Color)
  | coated(inner: Rod, color: Color)
  | pinched(inner: Rod, points: Count)
  | bundled(petal: Rod, petals: Count, heart: Rod)

pub fn Rod.is_worked(self) -> Bool { self is not :plain(_) }

// The rod that this one was made from, which for a bundle is its petal.
pub fn Rod.source(self) -> read Rod? {
  match self {
    :plain(_) => none
    :coated(inner, _) | :pinched(inner, _) | :bundled(inner, _, _) => inner
  }
}

// Whether one rod is anywhere in the other's record, or is the whole of it.
pub spec fn is_in(part: Rod, whole: Rod) -> Bool {
  part == whole or match whole {
    :plain(_) => false
    :coated(inner, _) | :pinched(inner, _) => is_in(part, inner)
    :bundled(petal, _, heart) => is_in(part, petal) or is_in(part, heart)
  }
}

// Whatever is in a part of a rod is in that rod too.
pub proof fn a_part_brings_its_parts(small: Rod, part: Rod, whole: Rod) {
  require is_in(small, part) and is_in(part, whole)
  claim is_in(small, whole)

  match whole {
    :plain(_) => {}
    :coated(inner, _) | :pinched(inner, _) => if is_in(part, inner) {
      a_part_brings_its_parts(small, part, inner)
    }
    :bundled(petal, _, heart) => {
      if is_in(part, petal) { a_part_brings_its_parts(small, part, petal) }
      if is_in(part, heart) { a_part_brings_its_parts(small, part, heart) }
    }
  }
}

pub fn Rod.contains(self, part: Rod) -> Bool {
  claim result == is_in(part, self)

  self == part or match self {
    :plain(_) => false
    :coated(inner, _) | :pinched(inner, _) => inner.contains(part)
    :bundled(petal, _, heart) => petal.contains(part) or heart.contains(part)
  }
}

// Whether the outside of the rod is a round layer of this color.
pub fn Rod.is_wrapped_in(self, color: Color) -> Bool {
  // A plain rod is a layer too, and a star or a bundle is never round.
  claim result == (self == :plain(color) or (self is :coated(_, coat) and coat == color))

  match self {
    :plain(outside) | :coated(_, outside) => outside == color
    :pinched(_, _) | :bundled(_, _, _) => false
  }
}

pub fn Rod.outermost_color(self) -> Color {
  match self {
    :plain(color) | :coated(_, color) => color
    :pinched(inner, _) | :bundled(inner, _, _) => inner.outermost_color()
  }
}

// Whether any core or coat in the record is of this color.
pub spec fn has_color(rod: Rod, color: Color) -> Bool {
  match rod {
    :plain(core) => core == color
    :coated(inner, coat) => coat == color or has_color(inner, color)
    :pinched(inner, _) => has_color(inner, color)
    :bundled(petal, _, heart) => has_color(petal, color) or has_color(heart, color)
  }
}

// Each of the rod's colors once, from the inside out.
pub fn Rod.colors(self) -> List<Color> {
  claim every color: Color { result.has(color) == has_color(self, color) }

  match self {
    :plain(color) => [color]
    :coated(inner, color) => joined(inner.colors(), [color])
    :pinched(inner, _) => inner.colors()
    :bundled(petal, _, heart) => joined(petal.colors(), heart.colors())
  }
}

fn joined(colors: [Color], more: [Color]) -> List<Color> {
  colors + more.filter(color => not colors.has(color))
}

// Whether a coat of this color would touch glass of the same color anywhere.
pub fn Rod.shows_outside(self, color: Color) -> Bool {
  match self {
    :plain(outside) | :coated(_, outside) => outside == color
    :pinched(inner, _) => inner.shows_outside(color)
    :bundled(petal, _, heart) => petal.shows_outside(color) or heart.shows_outside(color)
  }
}

// A coat melts into a layer of its own color, and so leaves the record as it was.
pub fn Rod.dipped(self, color: Color) -> Rod {
  claim result.is_wrapped_in(color)
  claim result == self or result == :coated(self, color)

  if @is_wrapped_in(color) { self } else { :coated(self, color) }
}

// Two successive coats of one color count as one layer, and coats of two colors count as two.
pub proof fn coats_of_one_color_are_one_layer(rod: Rod, first: Color, second: Color) {
  claim (rod.dipped(first).dipped(second) == rod.dipped(first)) == (first == second)
}

// Reads the record from the inside out, for someone who can't see the slice.
pub fn Rod.description(self) -> Text {
  match self {
    :plain(color) => "{color.name} rod"
    :coated(inner, color) => "{inner.description()}, coated {color.name}"
    :pinched(inner, points) => "{inner.description()}, pinched to {points} points"
    :bundled(petal, petals, heart) =>
      "{petal.description()}, {petals} of these around ({heart.description()})"
  }
}
