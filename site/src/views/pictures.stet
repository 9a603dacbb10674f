// The canvases that show a rod.
import browser
import ../canvases
import ../paint/section
import ../paint/slice
import ../paint/sprite
import ../rules/rod { Rod }

// A slice that doesn't move. `pixels` is the canvas's width, and a style sets the size it's shown
// at.
pub view Slice(rod: Rod, pixels: Int, turn: F64 = 0.0, ...canvas) {
  <canvas
    key={(copy rod, pixels, turn.bits(), canvases.resets)}
    width={pixels}
    height={pixels}
    on.mount={paint_slice(element, rod, turn)}
    ...
  ></canvas>
}

fn paint_slice(canvas: HTMLCanvasElement, rod: Rod, turn: F64) {
  face = section.picture(rod, F64(canvas.width) / 2.0 * slice.size)
  sprite.show(canvas, pen => slice.paint(pen, face, turn))
}
