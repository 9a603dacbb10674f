// The paperweight on its table. It turns slowly by itself, and follows a drag or the arrow keys.
import browser
import icons { Icon }
import extra/gestures
import ../canvases
import ../motion
import ../paint/design { Design }
import ../paint/dome { Pose }
import ../paint/paperweight { Paperweight }
import ../paint/point { Point }
import ../paint/sprite { Sprite }
import ../rules/rod { Rod }

const radians_a_second = 0.16
const key_step = 0.15

var pose = Pose {}
var is_turning = not motion.is_reduced()

pub view Showcase(rods: [Rod], design: Design) {
  var pointers = gestures.Pointers.new()

  task turn {
    run while @is_turning and @pointers.count() == 0

    var last_frame = await Window.next_frame()
    loop {
      now = await Window.next_frame()

      // A hidden tab gets no frames, so a long gap counts as a short one.
      @pose = @pose.dragged(Point { x: -radians_a_second * min(now - last_frame, 250.0) / 1000.0 })
      last_frame = now
    }
  }

  fn drag(event: PointerEvent) {
    moved = @pointers.move(event) else return
    @pose = @pose.dragged(Point { x: moved.dx, y: moved.dy } * (3.0 / event.width))
  }

  <div
    class="showcase"
    tabindex="0"
    role="img"
    aria-label="A paperweight of {rods.size.with_noun("rod", "different rods")}"
    on.pointerdown={@pointers.press(event)}
    on.pointermove={drag(event)}
    on.pointerup={@pointers.lift(event)}
    on.pointercancel={@pointers.cancel(event)}
    on.keydown={nudge(event)}
  >
    <canvas
      id="paperweight"
      key={(rods.list(), design, canvases.resets)}
      on.mount={await follow_pose(element, Paperweight(rods, design))}
    ></canvas>
  </div>
  <div class="controls">
    <small>"Drag it to turn and tilt it."</small>
    <button class="ghost small" on.click={@is_turning = not @is_turning}>
      if @is_turning {
        <Icon name={icons.pause}/>"Hold still"
      } else {
        <Icon name={icons.play}/>"Keep turning"
      }
    </button>
  </div>
}

fn nudge(key: KeyEvent) {
  by = match key.key {
    "ArrowLeft" => Point { x: -key_step }
    "ArrowRight" => Point { x: key_step }
    "ArrowUp" => Point { y: -key_step }
    "ArrowDown" => Point { y: key_step }
    else => return
  }

  key.prevent_default()
  @pose = @pose.dragged(by)
}

fn follow_pose(canvas: HTMLCanvasElement, weight: Paperweight) {
  loop {
    fit(canvas)
    painted = @pose
    sprite.show(canvas, pen => weight.paint(pen, painted))
    await until @pose != painted
  }
}

// The paperweight is painted on every frame, so its canvas has no more pixels than it needs. A few
// spare ones keep the finest petals from shimmering on a coarse screen.
fn fit(canvas: HTMLCanvasElement) {
  density = max(window.device_pixel_ratio, 1.25)
  pixels = (F64(canvas.client_width) * density).to_int_clamped(200, 1400)
  if canvas.width == pixels and canvas.height == pixels { return }
  canvas.width = pixels
  canvas.height = pixels
}

// Offers a picture of the paperweight as it stands.
pub fn download(rods: [Rod], design: Design) {
  weight = Paperweight(rods, design)
  picture = Sprite.painted(798.0, pen => {
    sprite.fill_fading(pen, Point {}, 1.5, [(0.3, "#33263a"), (1.0, "#120e12")])
    weight.paint(pen, @pose)
  })

  if await picture.canvas.blob("image/png") is some(png) {
    Files.download(File([png], "paperweight.png", type: "image/png"))
  }
}
