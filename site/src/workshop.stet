// What's on the bench, and what the player is in the middle of.
import ./motion
import ./rules/bench { Bench }
import ./rules/glass { Color }
import ./rules/job as jobs { Job }
import ./rules/rack { Move, Pick }
import ./rules/rod { Count }
import ./saved
import ./screens

pub var job = jobs.first(saved.scores)
pub var bench = saved_bench(@job)

// Unfinished rods wait here while the player is at another level. They're saved too, but another
// tab may save its own in their place.
var set_aside = Map<Job, Bench>()

// A bundle takes two presses. This is its number of petals while it waits for a heart.
pub var cut: Count? = none

// The place on the rack that the pointer or the focus is on, which the waiting bundle tries on.
pub var tried_heart: Size? = none

// Something that the player did, which views/commentary.stet puts into words. `is_new` is whether
// it added a rod to the rack.
pub type Deed =
  | made(move: Move, is_new: Bool)
  | melted_in(color: Color)
  | took_up(pick: Pick, is_new: Bool)
  | undid(removed_step: Bool)
  | kept

// This is cleared whenever the bench changes, so it's always about the bench as it stands.
pub var last_deed: Deed? = none

// A waiting bundle can always be finished, and only tries on a heart that it could have.
tested claim if @cut is some(petals) { @bench.can_bundle(petals) }

tested claim if @tried_heart is some(heart) {
  @cut is some(petals) and @bench.allows(:bundle(petals, heart))
}

pub live hinted_move: Move? = if @bench.hint() is some(:make(move)) { move } else { none }
pub live hinted_pick: Pick? = if @bench.hint() is some(:take_up(pick)) { pick } else { none }
pub live can_keep = @job == :free and @bench.rack.in_hand().is_worked() and @cut is none

pub fn open(chosen: Job) {
  if @bench.is_unfinished() { @set_aside[@job] = @bench }
  @job = chosen
  @bench = @set_aside.swap_remove(chosen) else saved_bench(chosen)
  tidy_up()
  screens.show(:bench)
}

fn saved_bench(chosen: Job) -> Bench {
  fresh = chosen.fresh_bench()
  saved.shelf.bench_for(fresh.level) else fresh
}

pub fn make(move: Move) {
  if not @bench.allows(move) { return }
  melts = @bench.rack.would_melt(move)
  rods = @bench.rack.rods.size
  change_bench(bench => _ = bench.make(move))
  @last_deed = if melts and move is :dip(color) {
    :melted_in(color)
  } else {
    :made(move, @bench.rack.rods.size > rods)
  }

  // A bundle's petals have already spread, while it waited for its heart.
  motion.heat_up(reshapes: not melts and move is not :bundle(_, _))
}

pub fn take_up(pick: Pick) {
  if not @bench.can_take_up(pick) { return }
  rods = @bench.rack.rods.size
  change_bench(bench => _ = bench.take_up(pick))
  @last_deed = :took_up(pick, @bench.rack.rods.size > rods)
}

// Choosing the same size again puts the pieces back.
pub fn toggle_cut(petals: Count) {
  if @cut == some(petals) { return cancel_cut() }
  @cut = petals
  motion.heat_up(reshapes: true)
}

pub fn cancel_cut() {
  if @cut is not none { tidy_up() }
}

pub fn try_heart(place: Size?) {
  @tried_heart = if @cut is none { none } else { place }
}

pub fn bundle_around(heart: Size) {
  if @cut is some(petals) { make(:bundle(petals, heart)) }
}

pub fn undo() {
  if @cut is not none { return cancel_cut() }
  if not @bench.can_undo() { return }
  steps = @bench.rack.steps()
  change_bench(bench => bench.undo())
  @last_deed = :undid(@bench.rack.steps() < steps)
}

pub fn buy_hint() { change_bench(bench => bench.buy_hint()) }

pub fn start_over() { change_bench(bench => bench.start_over()) }

pub fn choose_core(color: Color) { change_bench(bench => bench.choose_core(color)) }

pub fn keep() {
  if not @can_keep { return }
  saved.keep_own(@bench.rack)
  saved.ask_for_seat(@bench.rack)
  @last_deed = :kept
}

pub fn see_in_paperweight() {
  saved.ask_for_seat(@bench.rack)
  screens.show(:paperweight)
}

// Every press at the bench goes through this, so that none can forget to save.
fn change_bench(change: fn(edit Bench)) {
  before = @bench
  change(edit @bench)
  if @bench.is_matched() and not before.is_matched() { saved.record_match(@bench) }
  saved.shelve(before, @bench)
  tidy_up()
}

fn tidy_up() {
  @cut = none
  @tried_heart = none
  @last_deed = none
  motion.settle()
}
