// The rod that's being worked. It shows each move as it happens, and a bundle before its heart is
// in.
import browser
import ../canvases
import ../motion
import ../paint/section { Step }
import ../paint/slice
import ../paint/sprite { Sprite }
import ../workshop

// `final_turn` is the angle that the rod comes round to, once it matches the target.
pub view InHand(final_turn: F64) {
  live rod = workshop.bench.rack.in_hand()

  <div class="hearth">
    <div class="glow" style.opacity={motion.heat}></div>
    <canvas
      id="in-hand"
      key={
        (
          copy @rod,
          workshop.cut,
          workshop.tried_heart,
          workshop.bench.is_matched(),
          canvases.resets,
        )
      }
      width="880"
      height="880"
      role="img"
      aria-label="Your rod: {@rod.description()}"
      on.mount={
        await follow_motion(element, if workshop.bench.is_matched() { final_turn } else { 0.0 })
      }
    ></canvas>
  </div>
}

fn follow_motion(canvas: HTMLCanvasElement, final_turn: F64) {
  face = Sprite.blank(F64(canvas.width) / 2.0 * slice.size)
  step = step_in_hand(face.radius)
  loop {
    cooled = motion.cooled
    face.repaint(pen => step.paint(pen, face.radius, motion.shaped))
    sprite.show(canvas, pen => {
      slice.paint(pen, face, final_turn * motion.eased(cooled))
      sprite.tint(pen, "rgb(255 140 40 / {(0.6 * motion.heat).to_fixed(3)})")
    })

    await until motion.cooled != cooled
  }
}

fn step_in_hand(radius: F64) -> Step {
  rack = workshop.bench.rack
  petals = workshop.cut else return section.last_step(rack.in_hand(), radius)
  place = workshop.tried_heart else return section.bundle_step(rack.in_hand(), petals, none, radius)
  section.bundle_step(rack.in_hand(), petals, rack.rods[place], radius)
}
