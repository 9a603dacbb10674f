// Which presses are the second half of a double click or tap, and land on something new.
import page { Rect }

// Two presses are a double press if they begin less than this many milliseconds apart.
pub const quick = 500.0

// They also have to be within this many pixels. A finger wanders further than a mouse.
const finger_reach = 40.0
const mouse_reach = 10.0

// `job` says what a control does. It's none where there's no control.
pub data Press { time: F64, x: F64, y: F64, job: Text? }

// What the player was offered as a press began: the control that it landed on, and those beside it.
pub data Offer { press: Press, reach: F64, nearby: List<(Text, Rect)> }

pub fn reach_of(is_mouse: Bool) -> F64 {
  if is_mouse { mouse_reach } else { finger_reach }
}

// Whether a later press is too quick and too close for the player to have chosen what it landed on.
pub fn Offer.rules_out(self, later: Press) -> Bool {
  later.time - @press.time < quick
    and (later.x - @press.x).hypot(later.y - @press.y) <= @reach
    and later.job != @press.job
    and not @nearby.any(((job, box)) => later.job == some(job) and is_within(later, box, 0.0))
}

// Whether a press is in a box, or no more than `margin` outside its sides.
pub fn is_within(press: Press, box: Rect, margin: F64) -> Bool {
  -margin <= press.x - box.x <= box.width + margin
    and -margin <= press.y - box.y <= box.height + margin
}
