// The line under the slices, which says how things stand and what to do next.
import ../rules/bench { Bench }
import ../rules/hint { Hint, can_reach }
import ../rules/rack { Move, most_steps }
import ../workshop { Deed }

pub fn status() -> Text {
  bench = workshop.bench
  if workshop.cut is some(petals) {
    return "Pick {any_heart()} for the {petals} copies to go around."
  }

  if bench.is_matched() { return "It's a match!" }
  if bench.hint() is some(hint) { return "Hint: {advice(hint)}." }
  remark = if workshop.last_deed is some(deed) { remark_on(deed, bench) } else { "" }
  if bench.rack.steps() == most_steps {
    if bench.rack.is_straight() { return "The rod is drawn as fine as it will go." }
    return "{remark} The rack has all its {most_steps} steps, so undo to make room.".trim()
  }

  if bench.spent == 0 {
    way_back = if bench.cleared is none {
      ""
    } else {
      " Undo brings back the one that you cleared."
    }

    return "You have a plain {bench.rack.in_hand().description()}.{way_back}"
  }

  if is_plainly_lost(bench) {
    return "{remark} This can't become the target now, so undo or take a hint.".trim()
  }

  remark
}

fn remark_on(deed: Deed, bench: Bench) -> Text {
  number = bench.rack.held + 1
  match deed {
    :made(move, true) => report_of(move)
    :made(move, false) => "{report_of(move)} That's rod {number} again."
    :melted_in(color) => "More {color.name} on {color.name} is still one layer."
    :took_up(:rod(_), _) => "Took up rod {number}."
    :took_up(:fresh(color), true) => "Took up a fresh {color.name} rod, as rod {number}."
    :took_up(:fresh(color), false) => "Took up rod {number}, which is plain {color.name}."
    :undid(true) if bench.level is not none => "Back to rod {number}. The move still counts."
    :undid(_) => "Back to rod {number}."
    :kept => "Sliced, and set in your paperweight. There's plenty left to work further."
  }
}

fn report_of(move: Move) -> Text {
  match move {
    :dip(color) => "Dipped in {color.name}."
    :pinch(points) => "Pinched to {points} points."
    :bundle(petals, heart) => "Bundled {petals} copies around rod {heart + 1}."
  }
}

// This goes by the room that's left, so it doesn't give away a wrong move as soon as it's made.
fn is_plainly_lost(bench: Bench) -> Bool {
  level = bench.level else return false
  if level.tools.takes_up { return not can_reach(bench.rack.rods, level) }
  bench.rack.steps() >= level.fewest_moves()
}

// Which rods a bundle can go around.
pub fn any_heart() -> Str {
  if workshop.bench.tools().takes_up { "another rod" } else { "an earlier rod" }
}

fn advice(hint: Hint) -> Text {
  match hint {
    :make(:dip(color)) => "dip it in {color.name}"
    :make(:pinch(points)) => "pinch it to {points} points"
    :make(:bundle(petals, heart)) => "bundle {petals} copies around rod {heart + 1}"
    :take_up(:rod(place)) => "take up rod {place + 1}"
    :take_up(:fresh(color)) => "take up a fresh {color.name} rod"
    :go_back(place) if workshop.bench.tools().takes_up =>
      "undo back to rod {place + 1}, to make room for the missing parts"
    :go_back(place) => "undo back to rod {place + 1}, the last one that was right"
  }
}
