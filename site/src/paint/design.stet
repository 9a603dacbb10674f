// The choices that make a paperweight the player's own.
import json { Json }
import ../rules/glass { Color }
import ../rules/rod { Rod }
import ../rules/seats
import ../rules/tray { Tray }
import ./layout { Pattern }

must only panic explicitly

// `shift` moves every rod that many places toward the middle.
pub data Design { pattern: Pattern = :rings, ground: Color = :blue, shift: Size = 0 }
pub Design is Json

pub fn Design.set_pattern(edit self, pattern: Pattern) { @pattern = pattern }

pub fn Design.set_ground(edit self, color: Color) { @ground = color }

pub fn Design.rearrange(edit self) { @shift += 1 }

// The rods that have a seat, with the one for the middle first.
pub fn Design.arrange(self, tray: Tray) -> List<Rod> {
  spec rods = seats.seated_rods(tray)
  claim result.size == rods.size
  claim every at in 0..result.size { result[at] == rods[(at + @shift) % result.size] }

  // However it's rearranged, each rod that has a seat is there, and no other is.
  claim is_permutation(result, rods) by {
    if result.size > 0 {
      (front, back) = (rods[..@shift % result.size], rods[@shift % result.size..])
      prove result == back + front
    }
  }

  seated = seats.seated_rods(tray)
  List.filled_by(seated.size, at => seated[(at + @shift) % seated.size])
}
