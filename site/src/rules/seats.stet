// Which of the tray's rods have a seat in the paperweight.
//
// A rod is a candidate unless it's been taken out or is damaged. The newest candidates have the
// seats, and any others are crowded out.
import ./rack { Rack }
import ./recoloring { Recoloring, is_copy }
import ./rod { Rod, has_color }
import ./tray { Cane, Tray }

must only panic explicitly

pub const most_seats = 48

pub spec fn is_candidate(cane: Cane) -> Bool { cane.wants_seat and cane.rod() is not none }

// The newest comes first.
pub fn candidates(tray: Tray) -> List<Rod> {
  claim result.size == tray.canes.count(is_candidate)

  // Each rod comes after just those that are newer.
  claim every place, cane in tray.canes {
    if is_candidate(cane) {
      result.get(tray.canes[place + 1..].count(is_candidate)) == cane.rod()
    }
  } by {
    if is_candidate(cane) { each_candidate_has_its_position(tray.canes, place) }
  }

  tray.canes.reversed().filter(cane => cane.wants_seat).filter_map(cane => cane.rod())
}

// The rods that have a seat, newest first.
pub fn seated_rods(tray: Tray) -> List<Rod> {
  claim result == candidates(tray)[..min(candidates(tray).size, 48)]

  var rods = candidates(tray)
  rods.truncate(most_seats)
  rods
}

// For each place in the tray, whether its rod has a seat.
pub fn marks(tray: Tray) -> List<Bool> {
  claim result.size == tray.canes.size
  claim every place, cane in tray.canes {
    result[place] == (is_candidate(cane) and tray.canes[place + 1..].count(is_candidate) < 48)
  }

  var has_seat = List.filled(tray.canes.size, false), taken = 0
  for place, cane in reverse tray.canes {
    invariant taken == min(most_seats, tray.canes[place..].count(is_candidate))

    if taken < most_seats and cane.wants_seat and cane.rod() is not none {
      has_seat[place] = true
      taken += 1
    }
  }

  has_seat
}

// A press on a rod in the tray, which gives it a seat or takes it out. That's a switch, and a
// second press should leave the paperweight as it was. So the rod keeps its place in the tray,
// unless it's too old to get a seat there.
pub fn switch(edit tray: Tray, cane: Cane, has_seat: Bool) {
  claim if (old tray).place_of(cane) is some(place) {
    older = (old tray.canes)[..place]
    newer = (old tray.canes)[place + 1..]
    pressed = Cane { ..(old tray.canes)[place], wants_seat: has_seat }
    keeps_place = not has_seat or (is_candidate(pressed) and newer.count(is_candidate) < 48)
    tray.canes == (if keeps_place { older + [pressed] + newer } else { older + newer + [pressed] })
      // The press always does what it says.
      and if pressed.rod() is not none {
        marks(tray)[if keeps_place { place } else { tray.canes.size - 1 }] == has_seat
      }
  } else {
    tray == old tray
  }

  // No rod is lost.
  claim is_permutation(tray.canes.map(kept => kept.rod()), (old tray.canes).map(kept => kept.rod()))

  place = tray.place_of(cane) else return
  tray.canes[place].wants_seat = has_seat
  if has_seat and not marks(tray)[place] { seat_as_newest(edit tray, place) }
}

// A request to see or set a rod that's just been made. If the tray had it without a seat, it goes
// where it would have if it were new, and not back to its old place as with `switch`.
pub fn ask_for(edit tray: Tray, rack: Rack) {
  spec rod = rack.in_hand()
  claim if (old tray).holds(rack) { seated_rods(tray).has(rod) }

  // Asking for a rod that has a seat leaves the paperweight as the player arranged it.
  claim if seated_rods(old tray).has(rod) { tray == old tray }
  claim if (old tray).holds(rack) and not seated_rods(old tray).has(rod) {
    seated_rods(tray).first() == some(rod)
  }

  // No rod is lost or added, and the others stay as they were, in the same order.
  claim tray.canes.size == old tray.canes.size
  claim tray.canes.filter(cane => not cane.is_from(rack))
    == (old tray.canes).filter(cane => not cane.is_from(rack))

  // The one that moves keeps its name too.
  claim every cane in old tray.canes {
    tray.canes.has(cane) or tray.canes.has(Cane { ..cane, wants_seat: true })
  }

  if seated_rods(tray).has(rack.in_hand()) { return }
  seat_as_newest(edit tray, tray.canes.find_where(cane => cane.is_from(rack)) else return)
}

fn seat_as_newest(edit tray: Tray, place: Size) {
  require place < tray.canes.size
  spec moved = Cane { ..(old tray.canes)[place], wants_seat: true }
  claim tray.canes == (old tray.canes)[..place] + (old tray.canes)[place + 1..] + [moved]
  claim if moved.rod() is some(rod) { seated_rods(tray).first() == some(rod) }

  cane = tray.canes.remove(place)
  tray.canes.push(Cane { ..cane, wants_seat: true })
}

// Keeps a copy of a rod in another color, just as a rod from the free bench is kept.
pub fn keep_copy(edit tray: Tray, original: Rack, change: Recoloring) {
  spec made = change.rod(original.in_hand())
  spec is_new = every cane in old tray.canes { cane.rod() != some(made) }
  claim seated_rods(tray).has(made)

  // A new rod is the newest, and leaves the others as they were. No rod is there twice.
  claim tray.canes.size == old tray.canes.size + (if is_new { 1 } else { 0 })
  claim if is_new {
    tray.canes[..old tray.canes.size] == old tray.canes
      and tray.canes.last() is some(newest)
      and newest.rod() is some(rod)
      and is_copy(rod, original.in_hand(), change.from, change.to)
      and not has_color(rod, change.from)
  }

  // Copying never loses a finished rod, or changes its colors or its name.
  claim every before in old tray.canes {
    any after in tray.canes { after.name == before.name and after.rod() == before.rod() }
  }

  copies = original.recolored(change)
  tray.keep_own(copies)
  ask_for(edit tray, copies)
}

// The rods that are marked are exactly the ones that have a seat.
pub proof fn the_marks_are_the_seats(tray: Tray) {
  claim every place, cane in tray.canes {
    if marks(tray)[place] { cane.rod() is some(rod) and seated_rods(tray).has(rod) }
  }

  claim every rod in seated_rods(tray) {
    any place, cane in tray.canes { marks(tray)[place] and cane.rod() == some(rod) }
  }

  rods = candidates(tray)
  prove every position in 0..min(rods.size, 48) {
    any place, cane in tray.canes { marks(tray)[place] and cane.rod() == some(rods[position]) }
  } by {
    each_position_has_a_place(tray.canes, position)
  }
}

// This only names a step of the proof. No claim of `candidates` rests on what it says.
spec fn rods_of(canes: [Cane]) -> [Rod] {
  canes.reversed().filter(cane => cane.wants_seat).filter_map(cane => cane.rod())
}

proof fn each_candidate_has_its_position(canes: [Cane], place: Int) {
  require 0 <= place < canes.size and is_candidate(canes[place])
  claim rods_of(canes).get(canes[place + 1..].count(is_candidate)) == canes[place].rod()

  (older, cane, newer) = (canes[..place], canes[place], canes[place + 1..])
  newer_rods_come_first(older + [cane], newer)
  newer_rods_come_first(older, [cane])
  each_candidate_gives_one_rod(newer)
}

proof fn newer_rods_come_first(older: [Cane], newer: [Cane]) {
  claim identical(rods_of(older + newer), rods_of(newer) + rods_of(older))
}

proof fn each_candidate_gives_one_rod(canes: [Cane]) {
  claim rods_of(canes).size == canes.count(is_candidate)
}

// Each position in `candidates` belongs to some place in the tray.
proof fn each_position_has_a_place(canes: [Cane], position: Int) {
  require 0 <= position < canes.count(is_candidate)
  claim any place, cane in canes {
    is_candidate(cane) and canes[place + 1..].count(is_candidate) == position
  }

  decreases canes.size

  if position < canes[1..].count(is_candidate) { each_position_has_a_place(canes[1..], position) }
}
