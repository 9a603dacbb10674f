// One attempt at a level, or free work with every tool.
import ./glass { Color }
import ./hint { Hint, hint_for }
import ./level { Grade, Level, Tools, all_tools, stars_earned, the_target_takes_every_step }
import ./rack { Move, Pick, Rack, a_rod_has_one_history }
import ./rod { Count, Rod }

part draft

must only panic explicitly

// `cleared` is the rack that Start over took off the free bench, which Undo can bring back.
//
// `spent` counts every move and every hint, including moves that were undone or that changed
// nothing. Start over sets it to 0, and so does choosing a core. The Undo that brings back a
// cleared rack sets it to that rack's steps.
pub type Bench {
  pub readonly level: Level?,
  pub readonly rack: Rack,
  pub readonly spent: Int,
  pub readonly cleared: Rack? = none,
  has_hint: Bool = false,
}
  claim @spent >= @rack.steps()
  claim if @has_hint { @spent > @rack.steps() }
  claim tools_of(@level).can_fill(@rack)
  claim if @level is some(level) { @rack.core == level.solution.core }
  // A matched rod is never worked further.
  claim if @level is some(level) and @rack.rods.has(level.target()) {
    @rack.in_hand() == level.target()
  }
  claim if @cleared is some(rack) {
    @level is none and @spent == 0 and rack.steps() > 0 and all_tools.can_fill(rack)
  }

fn tools_of(level: Level?) -> Tools { level?.tools else all_tools }

pub fn Bench.for_level(level: Level) -> Bench {
  claim result.level == some(level) and result.spent == 0 and result.rack.rods.size == 1

  Bench { level, rack: Rack(level.solution.core), spent: 0 }
}

pub fn Bench.free(core: Color) -> Bench {
  claim result.level is none and result.spent == 0 and result.rack.rods == [:plain(core)]

  Bench { level: none, rack: Rack(core), spent: 0 }
}

pub fn Bench.tools(self) -> Tools {
  claim if @level is some(level) { result == level.tools } else { result == all_tools }

  tools_of(@level)
}

pub fn Bench.is_matched(self) -> Bool {
  // Every order of work that makes the target is a match, whatever else is on the rack.
  claim result == (@level is some(level) and @rack.rods.has(level.target()))

  // Without taking up there's just one way, so one wrong coat, count or heart never passes.
  claim if @level is some(level) and not level.tools.takes_up {
    result == (@rack.rods == level.solution.rods)
  } by {
    if @level is some(level) and @rack.in_hand() == level.target() {
      a_rod_has_one_history(@rack, @rack.held, level.solution, level.solution.held)
    }
  }

  @level is some(level) and @rack.in_hand() == level.target()
}

// The grade goes by every move that was spent, and not just by those that are left on the rack.
pub fn Bench.grade(self) -> Grade? {
  claim (result is not none) == @is_matched()
  claim if @level is some(level) and result is some(grade) {
    grade.stars == stars_earned(level, @spent)
  }

  // Nobody who slipped, made a spare or took a hint since they last started over is told that it
  // can't be done in fewer.
  claim if @level is some(level) and result is some(grade) {
    (grade == :flawless) == (@spent == @rack.steps() and @rack.steps() == level.fewest_moves())
  }

  level = try @level
  if not @is_matched() { return none }
  proof the_target_takes_every_step(level, @rack)
  level.grade(@spent)
}

// A matched rod is finished, so that a stray press can't spoil it or its count.
pub fn Bench.allows(self, move: Move) -> Bool {
  not @is_matched() and @tools().offer(move) and @rack.allows(move)
}

// Whether there's a heart that this many copies could go around.
pub fn Bench.can_bundle(self, petals: Count) -> Bool {
  claim result == any heart in 0..@rack.rods.size { @allows(:bundle(petals, heart)) }

  @allows(:bundle(petals, if @rack.held == 0 { 1 } else { 0 }))
}

// Returns false, and changes nothing, if the move isn't allowed.
pub fn Bench.make(edit self, move: Move) -> Bool {
  claim result == (old self).allows(move)
  claim result == old (not @is_matched() and @tools().offer(move) and @rack.allows(move))
  claim if result { @spent == old @spent + 1 } else { self == old self }
  claim @level == old @level
  claim if result { @hint() is none and @cleared is none }

  // The move that's asked for is the one that's made, and no rod is lost.
  claim if result {
    (old @rack).would_make(move, @rack.in_hand()) and @rack.grew_from(old @rack)
  }

  if not @allows(move) { return false }
  @rack.make(move)
  @spent += 1
  @has_hint = false
  @cleared = none
  true
}

pub fn Bench.can_take_up(self, pick: Pick) -> Bool {
  not @is_matched() and @tools().takes_up and match pick {
    :rod(place) => place < @rack.rods.size
    :fresh(color) => @tools().pots.has(color)
  }
}

// Returns false, and changes nothing, if that can't be taken up.
pub fn Bench.take_up(edit self, pick: Pick) -> Bool {
  claim result
    == old (@tools().takes_up and not @is_matched() and match pick {
      :rod(place) => @rack.rods.get(place) is not none
      :fresh(color) => @tools().offer(:dip(color))
    })

  claim if result { @rack.grew_from(old @rack) } else { self == old self }
  claim if result {
    match pick {
      :rod(place) => (old @rack.rods).get(place) == some(@rack.in_hand())
      :fresh(color) => @rack.in_hand() == :plain(color)
    }
  }

  // Taking up never loses a rod or costs a move.
  claim every place, rod in old @rack.rods { @rack.rods.get(place) == some(rod) }
  claim @spent == old @spent and @rack.steps() == old @rack.steps()

  // It ends neither a hint nor the chance to undo Start over.
  claim (@hint() is none) == (old @hint() is none)
  claim @cleared == old @cleared and @level == old @level

  if not @can_take_up(pick) { return false }
  @rack.take_up(pick)
  true
}

pub fn Bench.can_undo(self) -> Bool {
  // There's always a way back to the first rod alone, until the target is matched.
  claim result
    == (@cleared is not none or (@rack.rods != [Rod.plain(@rack.core)] and not @is_matched()))

  @cleared is not none or (@rack.rods.size > 1 and not @is_matched())
}

// This brings back the cleared rack, if there is one. Otherwise it steps back through the rack, and
// doesn't give back the move that was spent.
pub fn Bench.undo(edit self) {
  claim @level == old @level and @cleared is none
  claim if old @cleared is none { @spent == old @spent } else { @spent > old @spent }
  claim (@hint() is none) == (old @hint() is none)
  claim if old @cleared is some(cleared) {
    @rack == cleared
  } else if (old self).can_undo() {
    @rack.stepped_back_from(old @rack)
  } else {
    self == old self
  }

  if @cleared.take() is some(cleared) {
    @rack = cleared
    @spent = @rack.steps()
  } else if @can_undo() {
    @rack.step_back()
  }
}

pub fn Bench.can_start_over(self) -> Bool {
  (@spent > 0 or @rack.rods.size > 1) and not @is_matched()
}

pub fn Bench.start_over(edit self) {
  claim @spent == 0 and @rack.rods == (old @rack.rods)[..1] and @level == old @level

  // Plain rods can be had for nothing, so they never take the place of a cleared design.
  claim @cleared
    == if @level is none and old @rack.steps() > 0 { some(old @rack) } else { old @cleared }

  if @level is none and @rack.steps() > 0 { @cleared = @rack }
  @rack = Rack(@rack.core)
  @spent = 0
  @has_hint = false
}

// Only a rod that's alone at the free bench can be swapped for another.
pub fn Bench.can_choose_core(self) -> Bool { @level is none and @rack.rods.size == 1 }

pub fn Bench.choose_core(edit self, core: Color) {
  claim @cleared == old @cleared and @level == old @level
  claim if @level is none and old @rack.rods.size == 1 {
    @rack.rods == [:plain(core)] and @spent == 0
  } else {
    self == old self
  }

  if @can_choose_core() { self = Bench { ..Bench.free(core), cleared: @cleared } }
}

// Whether there's anything here to come back to.
pub fn Bench.is_unfinished(self) -> Bool { @can_start_over() or @cleared is not none }

// The free bench shows no count, so there a dip that melts in leaves the work looking as it did.
pub fn Bench.looks_like(self, other: Bench) -> Bool {
  @rack == other.rack and @hint() == other.hint() and (@level is none or @spent == other.spent)
}

pub fn Bench.can_buy_hint(self) -> Bool {
  claim result == (@level is not none and not @is_matched() and @hint() is none)

  @level is not none and not @is_matched() and not @has_hint
}

// A hint costs a move, and lasts until the next one is made.
pub fn Bench.buy_hint(edit self) {
  claim @spent == old @spent + (if (old self).can_buy_hint() { 1 } else { 0 })
  claim @rack == old @rack and @level == old @level and not @can_buy_hint()

  // Whoever pays gets a hint, and nobody gets one without paying.
  claim (@spent > old @spent) == (old @hint() is none and @hint() is not none)
  claim (@hint() is not none) == (@level is not none and not @is_matched())

  if not @can_buy_hint() { return }
  @spent += 1
  @has_hint = true
}

pub fn Bench.hint(self) -> Hint? {
  claim (result is not none) == (@has_hint and @level is not none and not @is_matched())

  // A suggested move is one that the bench will take, and it makes a missing part.
  claim if @level is some(level) and result is some(:make(move)) {
    @allows(move) and any part in level.solution.rods {
      not @rack.rods.has(part) and @rack.would_make(move, part)
    }
  }

  claim if result is some(:take_up(pick)) { @can_take_up(pick) }

  // With taking up, it says to undo only when the missing parts don't fit, and no further than
  // that.
  claim if @level is some(level) and level.tools.takes_up and result is some(hint) {
    kept = if hint is :go_back(place) { place + 1 } else { @rack.rods.size }
    steps_needed(@rack.rods[..kept], level) <= 14
      and every more in kept + 1..=@rack.rods.size { steps_needed(@rack.rods[..more], level) > 14 }
  }

  // Without it, the rod that's named was right, and every rod since then is wrong.
  claim if @level is some(level) and not level.tools.takes_up and result is some(hint) {
    kept = if hint is :go_back(place) { place + 1 } else { @rack.rods.size }
    @rack.rods[..kept] == level.solution.rods[..kept]
      and every rod in @rack.rods[kept..] { not level.solution.rods.has(rod) }
  }

  // Undo can reach the rod that's named.
  claim if result is some(:go_back(place)) { @can_undo() and place < @rack.newest() }

  level = try @level
  if @has_hint and not @is_matched() { hint_for(@rack, level) } else { none }
}

// The worked rods that these would come to, with the target's missing parts.
pub spec fn steps_needed(rods: [Rod], level: Level) -> Int {
  rods.count(rod => rod.is_worked())
    + level.solution.rods.count(rod => rod.is_worked() and not rods.has(rod))
}

// Nobody can match a target in fewer moves than the page calls the fewest.
pub proof fn no_match_takes_fewer_moves(bench: Bench) {
  claim if bench.level is some(level) and bench.is_matched() { bench.spent >= level.fewest_moves() }

  if bench.level is some(level) and bench.is_matched() {
    the_target_takes_every_step(level, bench.rack)
  }
}
