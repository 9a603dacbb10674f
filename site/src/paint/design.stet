// The choices that make a paperweight the player's own.
import json { Json }
import ../rules/glass { Color }
import ../rules/rack { Rack }
import ../rules/recoloring { Recoloring, is_copy }
import ../rules/rod { Rod, has_color }
import ../rules/tray { Cane, Tray, each_position_has_a_place, is_shown }
import ./seating { Pattern, most_rods }

must only panic explicitly

// `shift` moves every rod that many places toward the middle.
pub data Design { pattern: Pattern = :rings, ground: Color = :blue, shift: Size = 0 }
pub Design is Json

pub fn Design.set_pattern(edit self, pattern: Pattern) { @pattern = pattern }

pub fn Design.set_ground(edit self, color: Color) { @ground = color }

pub fn Design.rearrange(edit self) { @shift += 1 }

// As many of the rods as there's room for, with the one for the middle first.
pub fn Design.arrange(self, rods: [Rod]) -> List<Rod> {
  claim result.size == min(rods.size, most_rods)
  claim every at in 0..result.size { result[at] == rods[(at + @shift) % result.size] }

  // However it's rearranged, each of the first 48 rods is there, and no other is.
  claim is_permutation(result, rods[..min(rods.size, 48)]) by {
    if result.size > 0 {
      (front, back) = (rods[..@shift % result.size], rods[@shift % result.size..result.size])
      prove result == back + front
    }
  }

  count = min(rods.size, most_rods)
  List.filled_by(count, at => rods[(at + @shift) % count])
}

// Puts a finished rod in the paperweight, even if it was taken out or newer rods have its seat.
pub fn Design.bring_in(self, edit tray: Tray, rack: Rack) {
  claim if (old tray).holds(rack) { @arrange(tray.set_rods()).has(rack.in_hand()) }

  // Asking for a rod that's already there leaves the paperweight as the player arranged it.
  claim if @arrange((old tray).set_rods()).has(rack.in_hand()) { tray == old tray }

  if not @arrange(tray.set_rods()).has(rack.in_hand()) { tray.bring_forward(rack) }
}

// Keeps a copy of a rod in another color, just as a rod from the free bench is kept.
pub fn Design.keep_copy(self, edit tray: Tray, original: Rack, change: Recoloring) {
  spec made = change.rod(original.in_hand())
  spec is_new = every cane in old tray.canes { cane.rod() != some(made) }
  claim @arrange(tray.set_rods()).has(made)

  // A new rod is the newest, and leaves the others as they were. No rod is there twice.
  claim tray.canes.size == old tray.canes.size + (if is_new { 1 } else { 0 })
  claim if is_new {
    tray.canes[..old tray.canes.size] == old tray.canes
      and tray.canes.last() is some(newest)
      and newest.rod() is some(rod)
      and is_copy(rod, original.in_hand(), change.from, change.to)
      and not has_color(rod, change.from)
  }

  // Copying never loses a finished rod, or changes its colors or its name.
  claim every before in old tray.canes {
    any after in tray.canes { after.name == before.name and after.rod() == before.rod() }
  }

  copies = original.recolored(change)
  tray.keep_own(copies)
  @bring_in(edit tray, copies)
}

// For each place in the tray, whether its rod is in the paperweight.
pub fn seated(tray: Tray) -> List<Bool> { tray.seated(most_rods) }

// However the paperweight is arranged, the rods that are marked are exactly the ones in it.
pub proof fn the_seated_rods_are_the_paperweight(design: Design, tray: Tray) {
  claim every place, cane in tray.canes {
    if seated(tray)[place] {
      cane.rod() is some(rod) and design.arrange(tray.set_rods()).has(rod)
    }
  }

  claim every rod in design.arrange(tray.set_rods()) {
    any place, cane in tray.canes { seated(tray)[place] and cane.rod() == some(rod) }
  }

  rods = tray.set_rods()
  prove every position in 0..min(rods.size, 48) {
    any place, cane in tray.canes { seated(tray)[place] and cane.rod() == some(rods[position]) }
  } by {
    each_position_has_a_place(tray.canes, position)
  }
}

// Gives a rod a seat, or takes it out. It only moves in the tray if its place earns it no seat.
pub fn set_seat(edit tray: Tray, place: Size, has_seat: Bool) {
  require place < tray.canes.size
  spec older = (old tray.canes)[..place]
  spec newer = (old tray.canes)[place + 1..]
  spec pressed = Cane { ..(old tray.canes)[place], is_set: has_seat }
  spec keeps_place = not has_seat or (is_shown(pressed) and newer.count(is_shown) < 48)
  claim tray.canes
    == if keeps_place { older + [pressed] + newer } else { older + newer + [pressed] }

  // The press always does what it says, and no rod is lost.
  claim if pressed.rod() is not none {
    seated(tray)[if keeps_place { place } else { tray.canes.size - 1 }] == has_seat
  }

  claim is_permutation(tray.canes.map(cane => cane.rod()), (old tray.canes).map(cane => cane.rod()))

  tray.set(place, has_seat)
  if has_seat and not seated(tray)[place] { tray.set_as_newest(place) }
}
