// The pots, the molds and the bundles that the bench offers.
import math { tau }
import ../paint/point { Point }
import ../paint/shapes
import ../rules/rack { Move }
import ../rules/rod { Count }
import ../workshop
import ./commentary

pub view Tools() {
  live tools = workshop.bench.tools()

  <fieldset>
    <legend>"Dip" <small>"Coat it in a color"</small></legend>
    for color in @tools.pots {
      <button
        class="tool"
        class.hinted={workshop.hinted_move == some(Move.dip(color))}
        aria-label="Dip in {color.name}"
        disabled={not workshop.bench.allows(:dip(color))}
        on.click={workshop.make(:dip(color))}
      >
        <span class="pot" style.background-color={color.hex}></span>
        {color.label}
      </button>
    }
  </fieldset>
  if not @tools.molds.is_empty() {
    <fieldset class="shapes">
      <legend>"Pinch" <small>"Press it into a star"</small></legend>
      for points in @tools.molds { <Mold points={points}/> }
    </fieldset>
  }
  if not @tools.bundles.is_empty() {
    <fieldset class="shapes">
      <legend>"Bundle" <small>"Copies around {commentary.any_heart()}"</small></legend>
      for petals in @tools.bundles { <Bundle petals={petals}/> }
    </fieldset>
  }
}

view Mold(points: Count) {
  <button
    class="tool"
    class.hinted={workshop.hinted_move == some(Move.pinch(points))}
    aria-label="Pinch to {points} points"
    disabled={not workshop.bench.allows(:pinch(points))}
    on.click={workshop.make(:pinch(points))}
  >
    <svg viewBox="-1 -1 2 2" aria-hidden="true">
      <polygon points={corners(shapes.star(points, points * 8))}/>
    </svg>
    "{points}"
  </button>
}

view Bundle(petals: Count) {
  live petal = corners(shapes.petal(petals, 16).map(reach => reach * 0.88))

  fn choose() {
    workshop.toggle_cut(petals)
    if workshop.cut is not none { Window.focus("rack") }
  }

  <button
    class="tool"
    class.hinted={workshop.hinted_move is some(:bundle(hinted, _)) and hinted == petals}
    aria-label="Bundle {petals} copies"
    aria-pressed={workshop.cut == some(petals)}
    disabled={not workshop.bench.can_bundle(petals)}
    on.click={choose()}
  >
    <svg viewBox="-1 -1 2 2" aria-hidden="true">
      <circle r={shapes.heart_radius(petals) * 0.8}/>
      for at in 0..petals {
        <polygon
          points={@petal}
          transform="rotate({360 * at / petals}) translate(0 {-shapes.petal_distance(petals)})"
        />
      }
    </svg>
    "{petals}"
  </button>
}

fn corners(outline: [F64]) -> Text {
  var text = ""
  for at, reach in outline {
    corner = Point.toward(tau * F64(at) / F64(outline.size)) * reach
    text.add("{corner.x.to_fixed(3)},{corner.y.to_fixed(3)} ")
  }

  text
}
