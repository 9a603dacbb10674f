// Which presses are the second half of a double click or tap, and land on something new.

// Two presses are a double press if they begin less than this many milliseconds apart.
const quick = 500.0

// They also have to be within this many pixels. A finger wanders further than a mouse.
const finger_reach = 40.0
const mouse_reach = 10.0

// `purpose` says what the control under the press does. It's none where there's no control.
pub data Press { time: F64, x: F64, y: F64, purpose: Text? }

pub data Area { x: F64, y: F64, width: F64, height: F64 }
pub data Control { purpose: Text, area: Area }

// What the player was offered as a press began: the control that it landed on, and those beside it.
pub data Offer { press: Press, reach: F64, nearby: List<Control> }

// The latest presses, oldest first.
pub type History { offers: List<Offer> = [] }

pub fn History.new() -> History { History {} }

pub fn History.begin(edit self, take offer: Offer) { @offers.push(offer) }

pub fn History.cancel(edit self) { _ = @offers.pop() }

// Returns whether to drop a press that's about to become a click, and forgets those that are too
// old to matter again.
pub fn History.judge(edit self, press: Press) -> Bool {
  own = @place_of(press) else return false
  began = @offers[own].press.time
  earlier = @offers[..own].filter(offer => began - offer.press.time < quick)
  @offers = earlier + @offers[own..]
  earlier.any(offer => offer.rules_out(press))
}

// Forgets the earlier presses that began at the very same time as this one.
pub fn History.forget_ties(edit self, press: Press) {
  own = @place_of(press) else return
  began = @offers[own].press.time
  @offers = @offers[..own].filter(offer => offer.press.time < began) + @offers[own..]
}

// A finger's press is only judged once it has lifted. On a slow page, later presses may have begun
// by then, so this goes by the time.
fn History.place_of(self, press: Press) -> Size? {
  @offers.find_last_where(offer => offer.press.time <= press.time)
}

// Whether a press that comes quickly after this one is in the same place, but on something that the
// player hadn't been offered.
fn Offer.rules_out(self, later: Press) -> Bool {
  (later.x - @press.x).hypot(later.y - @press.y) <= @reach
    and later.purpose != @press.purpose
    and not @nearby.any(other => later.purpose == some(other.purpose) and other.area.holds(later))
}

pub fn reach_of(is_mouse: Bool) -> F64 {
  if is_mouse { mouse_reach } else { finger_reach }
}

// Whether a press is inside, or no more than `margin` outside its sides.
pub fn Area.holds(self, press: Press, margin: F64 = 0.0) -> Bool {
  -margin <= press.x - @x <= @width + margin and -margin <= press.y - @y <= @height + margin
}
