// The line under the slices, which says how things stand and what to do next.
import ../rules/hint { Hint }
import ../rules/rack { most_steps }
import ../workshop

pub fn status() -> Text {
  bench = workshop.bench
  if workshop.cut is some(petals) {
    return "Pick {any_heart()} for the {petals} copies to go around."
  }

  if bench.is_matched() { return "It's a match!" }
  if bench.hint() is some(hint) { return "Hint: {advice(hint)}." }
  if bench.rack.steps() == most_steps {
    if bench.rack.is_straight() { return "The rod is drawn as fine as it will go." }
    return "{workshop.remark} The rack has all its {most_steps} steps, so undo to make room.".trim()
  }

  if bench.spent == 0 {
    way_back = if bench.cleared is none {
      ""
    } else {
      " Undo brings back the one that you cleared."
    }

    return "You have a plain {bench.rack.in_hand().description()}.{way_back}"
  }

  if bench.level is some(level) and bench.rack.steps() >= level.fewest_moves() {
    return "{workshop.remark} This can't become the target now, so undo or take a hint.".trim()
  }

  workshop.remark
}

// Which rods a bundle can go around.
pub fn any_heart() -> Str {
  if workshop.bench.tools().takes_up { "another rod" } else { "an earlier rod" }
}

fn advice(hint: Hint) -> Text {
  match hint {
    :make(:dip(color)) => "dip it in {color.name}"
    :make(:pinch(points)) => "pinch it to {points} points"
    :make(:bundle(petals, heart)) => "bundle {petals} copies around rod {heart + 1}"
    :go_back(place) => "undo back to rod {place + 1}, the last one that was right"
  }
}
