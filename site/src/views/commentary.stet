// The line under the slices, which says how things stand and what to do next.
import ../rules/hint { Hint }
import ../rules/rack { most_steps }
import ../workshop

pub fn status() -> Text {
  bench = workshop.bench
  if workshop.cut is some(petals) {
    return "Pick an earlier rod for the {petals} copies to go around."
  }

  if bench.is_matched() { return "It's a match!" }
  if bench.hint() is some(hint) { return "Hint: {advice(hint)}." }
  if bench.rack.steps() == most_steps { return "The rod is drawn as fine as it will go." }
  if bench.spent == 0 {
    way_back = if bench.cleared is none {
      ""
    } else {
      " Undo brings back the one that you cleared."
    }

    return "You have a plain {bench.rack.core.name} rod.{way_back}"
  }

  if bench.level is some(level) and bench.rack.steps() >= level.fewest_moves() {
    return "{workshop.remark} This can't become the target now, so undo or take a hint.".trim()
  }

  workshop.remark
}

fn advice(hint: Hint) -> Text {
  match hint {
    :make(:dip(color)) => "dip it in {color.name}"
    :make(:pinch(points)) => "pinch it to {points} points"
    :make(:bundle(petals, heart)) => "bundle {petals} copies around rod {heart + 1}"
    :go_back(place) => "undo back to rod {place + 1}, the last one that was right"
  }
}
