// What's on the bench, and what the player is in the middle of.
import ./motion
import ./rules/bench { Bench }
import ./rules/glass { Color }
import ./rules/job as jobs { Job }
import ./rules/rack { Move }
import ./rules/rod { Count }
import ./saved
import ./screens

pub var job = jobs.first(saved.scores)
pub var bench = saved_bench(@job)

// Unfinished rods wait here while the player is at another level. They're saved too, but another
// tab may save its own in their place.
var set_aside = Map<Job, Bench>()

// A bundle takes two presses. This is its number of petals while it waits for a heart.
pub var cut: Count? = none

// The place on the rack that the pointer or the focus is on, which the waiting bundle tries on.
pub var tried_heart: Size? = none

// A sentence about the last thing that the player did.
pub var remark = ""

// A waiting bundle can always be finished, and only tries on a heart that it could have.
tested claim if @cut is some(petals) { @bench.allows(:bundle(petals, @tried_heart else 0)) }
tested claim @cut is not none or @tried_heart is none

pub live hinted_move: Move? = if @bench.hint() is some(:make(move)) { move } else { none }
pub live can_keep = @job == :free and @bench.rack.steps() > 0 and @cut is none

pub fn open(chosen: Job) {
  if @bench.is_unfinished() { @set_aside[@job] = @bench }
  @job = chosen
  @bench = @set_aside.swap_remove(chosen) else saved_bench(chosen)
  tidy_up()
  screens.show(:bench)
}

fn saved_bench(chosen: Job) -> Bench {
  fresh = chosen.fresh_bench()
  saved.shelf.bench_for(fresh.level) else fresh
}

pub fn make(move: Move) {
  steps_before = @bench.rack.steps()
  if not @bench.make(move) { return }
  if @bench.is_matched() { saved.record_match(@bench) }
  save_and_tidy_up()
  has_melted = @bench.rack.steps() == steps_before
  @remark = remark_on(move, has_melted: has_melted)

  // A bundle's petals have already spread, while it waited for its heart.
  motion.heat_up(reshapes: not has_melted and move is not :bundle(_, _))
}

fn remark_on(move: Move, has_melted: Bool = false) -> Text {
  match move {
    :dip(color) if has_melted => "More {color.name} on {color.name} is still one layer."
    :dip(color) => "Dipped in {color.name}."
    :pinch(points) => "Pinched to {points} points."
    :bundle(petals, heart) => "Bundled {petals} copies around rod {heart + 1}."
  }
}

// Choosing the same size again puts the pieces back.
pub fn toggle_cut(petals: Count) {
  if @cut == some(petals) { return cancel_cut() }
  @cut = petals
  motion.heat_up(reshapes: true)
}

pub fn cancel_cut() {
  if @cut is not none { tidy_up() }
}

pub fn try_heart(place: Size?) {
  @tried_heart = if @cut is none { none } else { place }
}

pub fn bundle_around(heart: Size) {
  if @cut is some(petals) { make(:bundle(petals, heart)) }
}

pub fn undo() {
  if @cut is not none { return cancel_cut() }
  if not @bench.can_undo() { return }
  @bench.undo()
  save_and_tidy_up()
  @remark = "Back to rod {@bench.rack.steps() + 1}."
  if @job != :free { @remark.add(" The move still counts.") }
}

pub fn buy_hint() {
  @bench.buy_hint()
  save_and_tidy_up()
}

pub fn start_over() {
  @bench.start_over()
  save_and_tidy_up()
}

pub fn choose_core(color: Color) {
  @bench.choose_core(color)
  save_and_tidy_up()
}

pub fn keep() {
  if not @can_keep { return }
  saved.keep_own(@bench.rack)
  saved.bring_in(@bench.rack)
  @remark = "Sliced, and set in your paperweight. There's plenty left to work further."
}

pub fn see_in_paperweight() {
  saved.bring_in(@bench.rack)
  screens.show(:paperweight)
}

// Every change that the player makes to the bench ends with this.
fn save_and_tidy_up() {
  saved.shelve(@bench)
  tidy_up()
}

fn tidy_up() {
  @cut = none
  @tried_heart = none
  @remark = ""
  motion.settle()
}
