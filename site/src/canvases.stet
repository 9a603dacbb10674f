// A reset of the browser's graphics wipes every canvas, and the sprites that they're painted from.
import browser

// Each canvas has this in its key, so that it's made and painted afresh after a reset.
pub var resets = 0

// The event doesn't bubble, so it's caught on its way down to a canvas.
pub fn listen() {
  document.on_contextrestored(_ => @resets += 1, capture: true)
}
