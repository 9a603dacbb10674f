// One color changed for another, all through a rod.
import ./glass { Color }
import ./rod { Rod, has_color }

must only panic explicitly

pub data Recoloring { from: Color, to: Color } where from != to

// This is none until two different colors have been chosen.
pub fn of(from: Color?, to: Color?) -> Recoloring? {
  if from == to { none } else { Recoloring { from: try from, to: try to } }
}

pub fn Recoloring.color(self, color: Color) -> Color {
  if color == @from { @to } else { color }
}

// A coat that now lies on its own color melts into it, as it would have at the bench.
pub fn Recoloring.rod(self, rod: Rod) -> Rod {
  claim is_copy(result, rod, @from, @to)

  // None of the old color is left, no other is lost, and only the new one is added.
  claim not has_color(result, @from)
  claim has_color(result, @to) == (has_color(rod, @to) or has_color(rod, @from))
  claim every other: Color {
    other == @from or other == @to or has_color(result, other) == has_color(rod, other)
  }

  match rod {
    :plain(color) => :plain(@color(color))
    :coated(inner, color) => @rod(inner).dipped(@color(color))
    :pinched(inner, points) => :pinched(@rod(inner), points)
    :bundled(petal, petals, heart) => :bundled(@rod(petal), petals, @rod(heart))
  }
}

// Whether the one rod has `to` wherever the other has `from`, and is otherwise the same.
pub spec fn is_copy(made: Rod, original: Rod, from: Color, to: Color) -> Bool {
  match original {
    :plain(color) => made == :plain(if color == from { to } else { color })
    :coated(inner, color) => made.is_wrapped_in(if color == from { to } else { color })
      and (is_copy(made, inner, from, to)
        or (made is :coated(under, coat)
          and not under.is_wrapped_in(coat)
          and is_copy(under, inner, from, to)))
    :pinched(inner, points) =>
      made is :pinched(under, count) and count == points and is_copy(under, inner, from, to)
    :bundled(petal, petals, heart) => made is :bundled(new_petal, count, new_heart)
      and count == petals
      and is_copy(new_petal, petal, from, to)
      and is_copy(new_heart, heart, from, to)
  }
}
