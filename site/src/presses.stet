// Drops the second half of a double click or tap, if the first has changed what's there. Stet does
// that too, but not for a control that only changes its job, or when the page is slow.
//
// The page's outermost element calls `begin`, `cancel` and `judge`. So does each dialog, since its
// events don't reach the page's handlers. The browser's own listeners would hear them all, but only
// a handler's time stamp follows a test's clock.
import browser
import page { Rect }
import ./rules/double_press { Offer, Press, is_within }

const controls = `button:enabled, [aria-label][tabindex="0"]`

// The latest presses, oldest first.
var offers: List<Offer> = []
var is_dropping = false

// A pointer has gone down, and the page hasn't answered it yet.
pub fn begin(event: PointerEvent) {
  press = press_of(event, event.time_stamp)
  reach = double_press.reach_of(not event.touch and not event.pen)
  @offers.push(Offer { press, reach, nearby: controls_near(press, reach) })
}

// A finger that goes on to scroll has pressed nothing.
pub fn cancel() { _ = @offers.pop() }

// This is for the mousedown that comes before a click. A finger only sends that once it has lifted,
// and on a slow page, later presses may have begun by then.
pub fn judge(event: PointerEvent) {
  own = @offers.find_last_where(offer => offer.press.time <= event.time_stamp) else return
  press = press_of(event, @offers[own].press.time)

  // A test's steps take no time, so there it's the count of clicks that makes two of them a pair.
  earlier = @offers[..own].filter(offer => {
    gap = press.time - offer.press.time
    gap < double_press.quick and (gap > 0.0 or event.click_count > 1)
  })

  @is_dropping = earlier.any(offer => offer.rules_out(press))
  @offers = earlier + @offers[own..]

  // The focus stays where the first press left it.
  if @is_dropping { event.prevent_default() }
}

// These hear a press before any control does.
pub fn listen() {
  window.on_pointerdown(_ => @is_dropping = false, capture: true)
  window.on_click(click => drop_if_judged(click), capture: true)
  window.on_dblclick(click => drop_if_judged(click), capture: true)
}

fn drop_if_judged(click: MouseEvent) {
  is_by_key = click.detail == 0
  if is_by_key or not @is_dropping { return }
  click.prevent_default()
  click.stop_immediate_propagation()
}

fn press_of(event: PointerEvent, time: F64) -> Press {
  control = browser.event_of(event.handle)?.target_element?.closest(controls)
  Press { time, x: event.client_x, y: event.client_y, job: control.map(job_of) }
}

fn controls_near(press: Press, reach: F64) -> List<(Text, Rect)> {
  document.query_selector_all(controls).filter_map(control => {
    edges = control.get_bounding_client_rect()
    box = Rect { x: edges.x, y: edges.y, width: edges.width, height: edges.height }
    if not is_within(press, box, reach) { return none }

    // A control that's under a dialog or the slices isn't on offer.
    on_top = try document.element_from_point(box.x + box.width / 2.0, box.y + box.height / 2.0)
    if control.contains(on_top) { some((job_of(control), box)) } else { none }
  })
}

// A control's job is told by its name and whether it's chosen. One that can change its job and keep
// both of those has to say so, in `data-job`.
fn job_of(control: Element) -> Text {
  name = control.get_attribute("aria-label") else control.text_content
  marks = ["aria-pressed", "data-job"].map(mark => control.get_attribute(mark) else "")
  "{name}|{marks.join("|")}"
}
