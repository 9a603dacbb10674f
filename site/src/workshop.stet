// What's on the bench, and what the player is in the middle of.
import ./motion
import ./rules/bench { Bench }
import ./rules/glass { Color }
import ./rules/job as jobs { Job }
import ./rules/rack { Move, Pick }
import ./rules/rod { Count }
import ./saved
import ./screens

pub var job = jobs.first(saved.scores)
pub var bench = saved_bench(@job)

// Unfinished rods wait here while the player is at another level. They're saved too, but another
// tab may save its own in their place.
var set_aside = Map<Job, Bench>()

// A bundle takes two presses. This is its number of petals while it waits for a heart.
pub var cut: Count? = none

// The place on the rack that the pointer or the focus is on, which the waiting bundle tries on.
pub var tried_heart: Size? = none

// A sentence about the last thing that the player did.
pub var remark = ""

// A waiting bundle can always be finished, and only tries on a heart that it could have.
tested claim if @cut is some(petals) { @bench.can_bundle(petals) }

tested claim if @tried_heart is some(heart) {
  @cut is some(petals) and @bench.allows(:bundle(petals, heart))
}

pub live hinted_move: Move? = if @bench.hint() is some(:make(move)) { move } else { none }
pub live hinted_pick: Pick? = if @bench.hint() is some(:take_up(pick)) { pick } else { none }
pub live can_keep = @job == :free and @bench.rack.in_hand().is_worked() and @cut is none

pub fn open(chosen: Job) {
  if @bench.is_unfinished() { @set_aside[@job] = @bench }
  @job = chosen
  @bench = @set_aside.swap_remove(chosen) else saved_bench(chosen)
  tidy_up()
  screens.show(:bench)
}

fn saved_bench(chosen: Job) -> Bench {
  fresh = chosen.fresh_bench()
  saved.shelf.bench_for(fresh.level) else fresh
}

pub fn make(move: Move) {
  before = @bench
  if not @bench.make(move) { return }
  if @bench.is_matched() { saved.record_match(@bench) }
  save_and_tidy_up(before)
  has_melted = @bench.rack.held == before.rack.held
  @remark = remark_on(move, has_melted: has_melted)
  if not has_melted and @bench.rack.steps() == before.rack.steps() {
    @remark.add(" That's rod {@bench.rack.held + 1} again.")
  }

  // A bundle's petals have already spread, while it waited for its heart.
  motion.heat_up(reshapes: not has_melted and move is not :bundle(_, _))
}

fn remark_on(move: Move, has_melted: Bool = false) -> Text {
  match move {
    :dip(color) if has_melted => "More {color.name} on {color.name} is still one layer."
    :dip(color) => "Dipped in {color.name}."
    :pinch(points) => "Pinched to {points} points."
    :bundle(petals, heart) => "Bundled {petals} copies around rod {heart + 1}."
  }
}

pub fn take_up(pick: Pick) {
  before = @bench
  if not @bench.take_up(pick) { return }
  save_and_tidy_up(before)
  number = @bench.rack.held + 1
  @remark = match pick {
    :rod(_) => "Took up rod {number}."
    :fresh(color) if number > before.rack.rods.size =>
      "Took up a fresh {color.name} rod, as rod {number}."
    :fresh(color) => "Took up rod {number}, which is plain {color.name}."
  }
}

// Choosing the same size again puts the pieces back.
pub fn toggle_cut(petals: Count) {
  if @cut == some(petals) { return cancel_cut() }
  @cut = petals
  motion.heat_up(reshapes: true)
}

pub fn cancel_cut() {
  if @cut is not none { tidy_up() }
}

pub fn try_heart(place: Size?) {
  @tried_heart = if @cut is none { none } else { place }
}

pub fn bundle_around(heart: Size) {
  if @cut is some(petals) { make(:bundle(petals, heart)) }
}

pub fn undo() {
  if @cut is not none { return cancel_cut() }
  if not @bench.can_undo() { return }
  before = @bench
  @bench.undo()
  save_and_tidy_up(before)
  @remark = "Back to rod {@bench.rack.held + 1}."
  if @job != :free and @bench.rack.steps() < before.rack.steps() {
    @remark.add(" The move still counts.")
  }
}

pub fn buy_hint() {
  before = @bench
  @bench.buy_hint()
  save_and_tidy_up(before)
}

pub fn start_over() {
  before = @bench
  @bench.start_over()
  save_and_tidy_up(before)
}

pub fn choose_core(color: Color) {
  before = @bench
  @bench.choose_core(color)
  save_and_tidy_up(before)
}

pub fn keep() {
  if not @can_keep { return }
  saved.keep_own(@bench.rack)
  saved.ask_for_seat(@bench.rack)
  @remark = "Sliced, and set in your paperweight. There's plenty left to work further."
}

pub fn see_in_paperweight() {
  saved.ask_for_seat(@bench.rack)
  screens.show(:paperweight)
}

// Every press that may have changed the bench ends with this.
fn save_and_tidy_up(before: Bench) {
  saved.shelve(before, @bench)
  tidy_up()
}

fn tidy_up() {
  @cut = none
  @tried_heart = none
  @remark = ""
  motion.settle()
}
