// Plays the page against a plain model, which follows README.md and calls none of the rules' code.
import random { Rng }
import test_tabs { BrowserTab, css, role }
import ./helpers { counts, in_hand, open_at, open_flower }

with test_tabs

// A heart is a rod's number on the screen, where the plain rod is 1.
type Press = dip(Text) | pinch(Int) | bundle(Int, Int) | undo | hint | start_over | leave

// This is Poinsettia, whose count to beat is 7.
const solution: List<Press> = [:dip("red"), :bundle(6, 1), :dip("white"), :pinch(6), :dip("green")]

data Model { moves: List<Press> = [], spent: Int = 0, has_hint: Bool = false }

fn described(moves: [Press]) -> Text {
  last = moves.last() else return "yellow rod"
  described(moves[..moves.size - 1]) + match last {
    :dip(color) => ", coated {color}"
    :pinch(points) => ", pinched to {points} points"
    :bundle(petals, heart) => ", {petals} of these around ({described(moves[..heart - 1])})"
    else => panic("only moves shape the rod")
  }
}

fn Model.follow(edit self, press: Press) {
  match press {
    :undo => _ = @moves.pop()
    :start_over => self = Model {}
    :leave => {}
    :hint => self = Model { ..self, spent: @spent + 1, has_hint: true }
    else => {
      if press is not :dip(_) or @moves.last() != some(press) { @moves.push(press) }
      @spent += 1
      @has_hint = false
    }
  }
}

// Seven presses in `odds` may stray, and the rest head for the target.
fn Model.next_press(self, edit chance: Rng, odds: Int) -> Press {
  steps = @moves.size
  match chance.below(odds) {
    0 | 1 => :dip(["white", "red", "pink", "green"][chance.below(4)])
    2 => :pinch([5, 6, 8][chance.below(3)])
    3 if steps > 0 => :bundle([5, 6, 8][chance.below(3)], 1 + chance.below(steps))
    4 if not @has_hint => :hint
    5 => :leave
    6 if @spent > 8 => :start_over
    else => if steps < 5 and @moves == solution[..steps] { solution[steps] } else { :undo }
  }
}

fn press_on(tab: BrowserTab, press: Press) {
  match press {
    :dip(color) => tab.click("Dip in {color}")
    :pinch(points) => tab.click("Pinch to {points} points")
    :bundle(petals, heart) => {
      tab.click("Bundle {petals} copies")
      tab.click("Around rod {heart}")
    }
    :undo => tab.click("Undo")
    :hint => tab.click("Hint")
    :start_over => tab.click("Start over")
    :leave => for flower in ["Daisy", "Poinsettia"] { open_flower(tab, flower) }
  }
}

// Returns how many moves it took to match the target.
fn play_a_game(tab: BrowserTab, edit chance: Rng, odds: Int) -> Int {
  var model = Model {}
  while model.moves != solution {
    expect tab.is_disabled("Hint") == model.has_hint
    press = model.next_press(edit chance, odds)
    press_on(tab, press)
    model.follow(press)
    expect in_hand(tab) == "Your rod: {described(model.moves)}"
    expect counts(tab) == ["{model.spent}", "7"]
    expect tab.count(css("#rack li")) == model.moves.size + 1
    expect tab.is_visible("It's a match!") == (model.moves == solution)
  }

  model.spent
}

test "the bench agrees with a plain model through slips, hints and visits elsewhere" {
  set_time_limit(4m)
  tab = open_at("Poinsettia")
  var chance = random.new(1), best = Int.max_value(), grades = Set<Int>()
  for odds in [9, 9, 1000, 20, 20] {
    spent = play_a_game(tab, edit chance, odds)
    stars = if spent == 5 { 3 } else if spent == 6 { 2 } else { 1 }
    expect tab.is_visible(role(:img, "{stars} of 3 stars"))
    grades.add(stars)
    best = min(best, spent)
    expect tab.stored(:local, "scores") == `{"best":{"Poinsettia":` + "{best}" + `}}`
    tab.click("Make it again")
  }

  // The odds were chosen so that the games earn every grade.
  expect grades.size == 3
}
