// The choices that make a paperweight the player's own.
import json { Json }
import ../rules/glass { Color }
import ../rules/rack { Rack }
import ../rules/rod { Rod }
import ../rules/tray { Tray }
import ./seating { Pattern, most_rods }

must only panic explicitly

// `shift` moves every rod that many places toward the middle.
pub data Design { pattern: Pattern = :rings, ground: Color = :blue, shift: Size = 0 }
pub Design is Json

// As many of the rods as there's room for, with the one for the middle first.
pub fn Design.arrange(self, rods: [Rod]) -> List<Rod> {
  claim result.size == min(rods.size, most_rods)
  claim every at in 0..result.size { result[at] == rods[(at + @shift) % result.size] }

  // However it's rearranged, each of the first 48 rods is there, and no other is.
  claim is_permutation(result, rods[..min(rods.size, 48)]) by {
    if result.size > 0 {
      (front, back) = (rods[..@shift % result.size], rods[@shift % result.size..result.size])
      prove result == back + front
    }
  }

  count = min(rods.size, most_rods)
  List.filled_by(count, at => rods[(at + @shift) % count])
}

// Puts a finished rod in the paperweight, even if it was taken out or newer rods have its seat.
pub fn Design.bring_in(self, edit tray: Tray, rack: Rack) {
  claim if (old tray).holds(rack) { @arrange(tray.set_rods()).has(rack.in_hand()) }

  // Asking for a rod that's already there leaves the paperweight as the player arranged it.
  claim if @arrange((old tray).set_rods()).has(rack.in_hand()) { tray == old tray }

  if not @arrange(tray.set_rods()).has(rack.in_hand()) { tray.bring_forward(rack) }
}
