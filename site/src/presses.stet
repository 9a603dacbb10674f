// Drops the second half of a double click or tap, if the first has changed what's there. Stet does
// that too, but not for a control that only changes its purpose, or when the page is slow.
import browser
import widgets/dialog
import ./rules/double_press { Area, Control, History, Offer, Press }

const controls = `button:enabled, [aria-label][tabindex="0"]`

var history = History()
var is_dropping = false

// The page's outermost element. The browser's own listeners would hear every press, in a dialog
// too, but only a handler's time stamp follows a test's clock.
pub view Frame(children: view(), ...div) {
  <div
    on.mount={listen()}
    on.pointerdown={begin(event)}
    on.pointercancel={cancel()}
    on.mousedown={land(event)}
    ...
  >
    children()
  </div>
}

// Every dialog has to be one of these, since a dialog's events don't reach the page's handlers.
pub view Dialog(on.close, children: view(), ...dialog) {
  <dialog.Dialog
    on.close={on.close()}
    on.pointerdown={begin(event)}
    on.pointercancel={cancel()}
    on.mousedown={land(event)}
    ...
  >
    children()
  </dialog.Dialog>
}

// A pointer has gone down, and the page hasn't answered it yet.
fn begin(event: PointerEvent) {
  press = press_of(event)
  reach = double_press.reach_of(not event.touch and not event.pen)
  @history.begin(Offer { press, reach, nearby: controls_near(press, reach) })
}

// A finger that goes on to scroll has pressed nothing.
fn cancel() { @history.cancel() }

// This is for the mousedown that comes before a click. A finger only sends that once it has lifted.
fn land(event: PointerEvent) {
  press = press_of(event)
  tell_test_steps_apart(press, event.click_count)
  @is_dropping = @history.judge(press)

  // The focus stays where the first press left it.
  if @is_dropping { event.prevent_default() }
}

// A test's steps take no time, so there it's the count of clicks that makes two of them a pair.
fn tell_test_steps_apart(press: Press, click_count: Int) {
  if click_count <= 1 { @history.forget_ties(press) }
}

// These hear a press before any control does.
fn listen() {
  window.on_pointerdown(_ => @is_dropping = false, capture: true)
  window.on_click(click => drop_if_judged(click), capture: true)
  window.on_dblclick(click => drop_if_judged(click), capture: true)
}

fn drop_if_judged(click: MouseEvent) {
  is_by_key = click.detail == 0
  if is_by_key or not @is_dropping { return }
  click.prevent_default()
  click.stop_immediate_propagation()
}

fn press_of(event: PointerEvent) -> Press {
  control = browser.event_of(event.handle)?.target_element?.closest(controls)
  purpose = control.map(purpose_of)
  Press { time: event.time_stamp, x: event.client_x, y: event.client_y, purpose }
}

fn controls_near(press: Press, reach: F64) -> List<Control> {
  document.query_selector_all(controls).filter_map(control => {
    edges = control.get_bounding_client_rect()
    area = Area { x: edges.x, y: edges.y, width: edges.width, height: edges.height }
    if not area.holds(press, margin: reach) { return none }

    // A control that's under a dialog or the slices isn't on offer.
    on_top = try document.element_from_point(area.x + area.width / 2.0, area.y + area.height / 2.0)
    if control.contains(on_top) { Control { purpose: purpose_of(control), area } } else { none }
  })
}

// A control's purpose is told by its name and whether it's chosen. One that can change its purpose
// and keep both of those has to say so, in `data-purpose`.
fn purpose_of(control: Element) -> Text {
  name = control.get_attribute("aria-label") else control.text_content
  marks = ["aria-pressed", "data-purpose"].map(mark => control.get_attribute(mark) else "")
  "{name}|{marks.join("|")}"
}
