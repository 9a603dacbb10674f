// The rack holds a sample of each rod so far, in the order that they came. One of them is in hand,
// and any other can be the heart of a bundle.
import json { Json }
import ./glass { Color }
import ./recoloring { Recoloring }
import ./rod { Count, Rod, a_part_brings_its_parts, is_in }

must only panic explicitly

// After this many steps, the first layers are far too fine to see.
pub const most_steps = 14

// A bundle's heart is a place on the rack, where 0 is the rod that the work started from.
pub type Move = dip(color: Color) | pinch(points: Count) | bundle(petals: Count, heart: Size)
pub Move is Json

// What can be taken up: the rod at a place on the rack, or a plain one.
pub type Pick = rod(place: Size) | fresh(color: Color)

// `held` is the place of the rod in hand.
pub type Rack { pub readonly core: Color, pub readonly rods: List<Rod>, pub readonly held: Size }
  claim @held < @rods.size and @rods[0] == :plain(@core)
  claim @rods.count(rod => rod.is_worked()) <= most_steps
  // No rod is there twice.
  claim @rods.all_distinct(rod => rod)
  // So there's at most one plain rod in each of the eight colors.
  claim @rods.size <= most_steps + 8
  claim every place, rod in @rods { is_made_from(@rods[..place], rod) }

// A worked rod is one move away from these. No layer lies on another of its own color.
pub spec fn is_made_from(rods: [Rod], rod: Rod) -> Bool {
  match rod {
    :plain(_) => true
    :coated(inner, color) => rods.has(inner) and not inner.is_wrapped_in(color)
    :pinched(inner, _) => rods.has(inner)
    :bundled(petal, _, heart) => rods.has(petal) and rods.has(heart)
  }
}

pub fn Rack.new(core: Color) -> Rack { Rack { core, rods: [:plain(core)], held: 0 } }

pub fn Rack.steps(self) -> Size { @rods.count(rod => rod.is_worked()) }

pub fn Rack.newest(self) -> Size { @rods.size - 1 }

pub fn Rack.in_hand(self) -> read Rod { @rods[@held] }

pub fn Rack.place_of(self, rod: Rod) -> Size {
  proved require @rods.has(rod)
  claim result < @rods.size and @rods[result] == rod

  @rods.find(rod) else panic("the rod is on the rack")
}

pub fn Rack.allows(self, move: Move) -> Bool {
  // Nothing is refused but a move on a full rack, or a heart that isn't another rod on it.
  claim result
    == (@rods.count(rod => rod is not :plain(_)) < 14
      and if move is :bundle(_, heart) { @rods.get(heart) is some(rod) and rod != @in_hand() })

  if move is :bundle(_, heart) and heart == @held { return false }
  @can_make(move)
}

// This takes one move more than a player is allowed: a bundle around the rod in hand itself. A copy
// in another color has one, if the old color was all that told a petal from its heart.
pub fn Rack.can_make(self, move: Move) -> Bool {
  if move is :bundle(_, heart) and heart >= @rods.size { return false }
  @steps() < most_steps
}

// Whether the move, on the rod in hand, makes this rod. The whole of the one goes into the other.
pub spec fn Rack.would_make(self, move: Move, rod: Rod) -> Bool {
  match move {
    :dip(color) if @in_hand().is_wrapped_in(color) => rod == @in_hand()
    :dip(color) => rod is :coated(inner, coat) and inner == @in_hand() and coat == color
    :pinch(points) => rod is :pinched(inner, made) and inner == @in_hand() and made == points
    :bundle(petals, place) => rod is :bundled(petal, made, heart)
      and petal == @in_hand()
      and made == petals
      and @rods.get(place) == some(heart)
  }
}

// Whether this is the earlier rack, with the rod in hand added at the end if it wasn't there.
pub spec fn Rack.grew_from(self, earlier: Rack) -> Bool {
  @core == earlier.core
    and if earlier.rods.has(@in_hand()) {
      @rods == earlier.rods
    } else {
      @rods == earlier.rods + [@in_hand()]
    }
}

// A dip in the color that's already outside melts into that layer, and adds nothing to the rack.
pub fn Rack.would_melt(self, move: Move) -> Bool {
  // That's the only move that leaves the rod in hand as it was.
  claim result == @would_make(move, @in_hand())

  move is :dip(color) and @in_hand().is_wrapped_in(color)
}

pub fn Rack.make(edit self, move: Move) {
  require @can_make(move)
  claim (old self).would_make(move, @in_hand()) and @grew_from(old self)

  @hold(match move {
    :dip(color) => @in_hand().dipped(color)
    :pinch(points) => :pinched(@in_hand(), points)
    :bundle(petals, heart) => :bundled(@in_hand(), petals, @rods[heart])
  })
}

pub fn Rack.take_up(edit self, pick: Pick) {
  require if pick is :rod(place) { place < @rods.size }
  claim @grew_from(old self) and @steps() == old @steps()
  claim match pick {
    :rod(place) => @held == place and @rods == old @rods
    :fresh(color) => @in_hand() == :plain(color)
  }

  match pick {
    :rod(place) => @held = place
    :fresh(color) => @hold(:plain(color))
  }
}

fn Rack.hold(edit self, take rod: Rod) {
  proved require is_made_from(@rods, rod)
  proved require @steps() < most_steps or not rod.is_worked() or @rods.has(rod)
  claim @in_hand() == old rod and @grew_from(old self)

  @held = @rods.find(rod) else @rods.size
  if @held == @rods.size { @rods.push(rod) }
  proof few_rods_are_plain(@rods)
}

// Undo takes up the newest rod. If that's in hand, it removes it, and takes up the one that it was
// made from, or for a plain rod the newest left.
pub spec fn Rack.stepped_back_from(self, later: Rack) -> Bool {
  if later.held < later.newest() { return @rods == later.rods and @held == @newest() }
  @rods + [later.in_hand()] == later.rods and match later.in_hand() {
    :plain(_) => @held == @newest()
    :coated(inner, _) | :pinched(inner, _) | :bundled(inner, _, _) => @in_hand() == inner
  }
}

pub fn Rack.step_back(edit self) {
  require @rods.size > 1
  claim @stepped_back_from(old self)

  if @held < @newest() {
    @held = @newest()
    return
  }

  @held = if @in_hand().source() is some(source) { @place_of(source) } else { @held - 1 }
  _ = @rods.pop()
}

// Just the rod in hand, and the rods that went into it.
pub fn Rack.without_spares(self) -> Rack {
  claim result.in_hand() == @in_hand() and result.held == result.newest()
  claim every rod in result.rods { is_in(rod, @in_hand()) }

  whole = @in_hand()
  var rods = List<Rod>()
  for place, rod in @rods {
    invariant rods.size <= place <= @held
    invariant rods.all_distinct(kept => kept)
    invariant rods.count(kept => kept.is_worked()) <= @rods[..place].count(kept => kept.is_worked())
    invariant every at, kept in rods { is_made_from(rods[..at], kept) }
    invariant every kept in rods { @rods[..place].has(kept) and is_in(kept, whole) }
    invariant every earlier in @rods[..place] { rods.has(earlier) or not is_in(earlier, whole) }

    if not whole.contains(rod) { continue }
    prove is_made_from(rods, rod) by {
      if rod.source() is some(source) { a_part_brings_its_parts(source, rod, whole) }
      if rod is :bundled(_, _, heart) { a_part_brings_its_parts(heart, rod, whole) }
    }

    rods.push(rod)
    if place == @held { break }
  }

  :plain(core) = rods[0] else panic("nothing went into the first of them")
  Rack { core, rods, held: rods.size - 1 }
}

// The rack with a copy of each rod in its place. Rods that become the same are there once.
pub fn Rack.recolored(self, change: Recoloring) -> Rack {
  claim result.in_hand() == change.rod(@in_hand())

  var copies = Rack(change.color(@core))
  for place, rod in @rods {
    invariant copies.steps() <= @rods[..place].count(earlier => earlier.is_worked())
    invariant every earlier in @rods[..place] { copies.rods.has(change.rod(earlier)) }

    copies.hold(change.rod(rod))
  }

  copies.hold(change.rod(@in_hand()))
  copies
}

// The move that makes a rod from its source. That's none for a plain rod, or if its heart isn't
// here.
pub fn Rack.move_for(self, rod: Rod) -> Move? {
  match rod {
    :plain(_) => none
    :coated(_, color) => :dip(color)
    :pinched(_, points) => :pinch(points)
    :bundled(_, petals, heart) => :bundle(petals, try @rods.find(heart))
  }
}

// The move that made each worked rod.
pub fn Rack.moves(self) -> List<Move> { @rods.filter_map(rod => @move_for(rod)) }

// Whether this is one straight line of moves, which needs no taking up.
pub fn Rack.is_straight(self) -> Bool {
  @held == @newest()
    and every place in 1..@rods.size { @rods[place].source() == some(@rods[place - 1]) }
}

proof fn few_rods_are_plain(rods: [Rod]) {
  require rods.all_distinct(rod => rod)
  claim rods.size <= rods.count(rod => rod.is_worked()) + 8

  plain = rods.filter(rod => not rod.is_worked())
  pigeonhole_in_range(plain, rod => if rod is :plain(color) { Int(color) } else { 0 }, 0, 8)
}

// All that went into a rod on the rack is on the rack too.
pub proof fn a_rack_holds_every_part(rack: Rack, part: Rod, whole: Rod) {
  require rack.rods.has(whole) and is_in(part, whole)
  claim rack.rods.has(part)

  match whole {
    :plain(_) => {}
    :coated(inner, _) | :pinched(inner, _) => if is_in(part, inner) {
      a_rack_holds_every_part(rack, part, inner)
    }
    :bundled(petal, _, heart) => {
      if is_in(part, petal) { a_rack_holds_every_part(rack, part, petal) }
      if is_in(part, heart) { a_rack_holds_every_part(rack, part, heart) }
    }
  }
}

// On straight racks, equal rods took the same number of steps, and went through the same rods.
pub proof fn a_rod_has_one_history(one: Rack, step: Int, other: Rack, other_step: Int) {
  require one.is_straight() and other.is_straight()
  require 0 <= step < one.rods.size and 0 <= other_step < other.rods.size
  require one.rods[step] == other.rods[other_step]
  claim step == other_step
  claim every earlier in 0..=step { one.rods[earlier] == other.rods[earlier] }
  decreases step

  if step > 0 and other_step > 0 { a_rod_has_one_history(one, step - 1, other, other_step - 1) }
}
