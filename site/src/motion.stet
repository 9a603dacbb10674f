// The moment after a move, while the hot glass takes its new shape and then cools.

const milliseconds = 900.0

// This runs from 0 at the move to 1 once the glass is cold.
pub var cooled = 1.0
var is_reshaping = false

// The glass has its new shape a while before it's cold.
pub live shaped = if @is_reshaping { eased(min(@cooled / 0.6, 1.0)) } else { 1.0 }
pub live heat = (1.0 - @cooled).powi(2)
pub live is_hot = @cooled < 1.0

pub fn eased(share: F64) -> F64 { 1.0 - (1.0 - share).powi(3) }

pub fn is_reduced() -> Bool { Window.matches_media("(prefers-reduced-motion: reduce)") }

pub fn heat_up(reshapes: Bool = false) {
  if is_reduced() { return }
  @is_reshaping = reshapes
  @cooled = 0.0
  cool()
}

pub fn settle() {
  cool.stop()
  @cooled = 1.0
}

action cool() {
  restart if running

  start = await Window.next_frame()
  while @cooled < 1.0 {
    now = await Window.next_frame()
    @cooled = min((now - start) / milliseconds, 1.0)
  }
}
