// Plays benches that offer taking up against a plain model, which follows README.md. The model
// knows a rod only by its description.
import json
import random { Rng }
import ./book
import ./hint { Hint }
import ./rack { Move }
import ./seats
import ./tray { Tray }

// `source` is empty for a plain rod.
data Sample { text: Text, source: Text = "" }
data Model { rack: List<Sample>, in_hand: Text, spent: Int = 0 }

type Press = make(Move) | take_up(Pick) | undo

fn Model.texts(self) -> List<Text> { @rack.map(sample => sample.text) }

fn Model.hold(edit self, sample: Sample) {
  if not @texts().has(sample.text) { @rack.push(sample) }
  @in_hand = sample.text
}

fn Model.follow(edit self, press: Press) {
  match press {
    :take_up(:rod(place)) => @in_hand = @rack[place].text
    :take_up(:fresh(color)) => @hold(Sample { text: "{color.name} rod" })
    :undo => {
      newest = copy @rack[@rack.size - 1]
      if newest.text == @in_hand and @rack.size > 1 { _ = @rack.pop() }
      has_gone = not @texts().has(newest.text)
      @in_hand = if has_gone and newest.source != "" {
        newest.source
      } else {
        @rack[@rack.size - 1].text
      }
    }
    :make(move) => {
      if @rack.count(sample => sample.source != "") == 14 { return }
      more = match move {
        :dip(color) if @in_hand == "{color.name} rod" or @in_hand.ends_with(color.name) => ""
        :dip(color) => ", coated {color.name}"
        :pinch(points) => ", pinched to {points} points"
        :bundle(_, heart) if @rack[heart].text == @in_hand => return
        :bundle(petals, heart) => ", {petals} of these around ({@rack[heart].text})"
      }

      @hold(Sample { text: @in_hand + more, source: @in_hand })
      @spent += 1
    }
  }
}

fn pick<T: Copy>(edit chance: Rng, choices: [T]) -> T { choices[chance.below(choices.size)] }

fn any_press(edit chance: Rng, bench: Bench) -> Press {
  (tools, place) = (bench.tools(), chance.below(bench.rack.rods.size))
  match chance.below(9) {
    0 | 1 => :take_up(:rod(place))
    2 => :take_up(:fresh(pick(edit chance, tools.pots)))
    3 => :undo
    4 => :make(:bundle(pick(edit chance, tools.bundles), place))
    5 if not tools.molds.is_empty() => :make(:pinch(pick(edit chance, tools.molds)))
    else => :make(:dip(pick(edit chance, tools.pots)))
  }
}

fn press_both(edit bench: Bench, edit model: Model, press: Press) {
  match press {
    :make(move) => _ = bench.make(move)
    :take_up(rod) => expect bench.take_up(rod)
    :undo => bench.undo()
  }

  model.follow(press)
  expect bench.rack.rods.map(rod => rod.description()) == model.texts()
  expect bench.rack.in_hand().description() == model.in_hand and bench.spent == model.spent
  expect bench.is_matched() == (bench.level?.target().description() == some(model.in_hand))
}

fn model_of(bench: Bench) -> Model {
  text = "{bench.rack.core.name} rod"
  Model { rack: [Sample { text }], in_hand: text }
}

test "the free bench agrees with the model, and whatever it holds is saved and kept" (seed: u32) {
  var chance = random.new(seed), bench = Bench.free(:yellow), shelf = Shelf {}, tray = Tray {}
  var model = model_of(bench), kept = Set<Text>()
  for _ in 0..40 {
    press_both(edit bench, edit model, any_press(edit chance, bench))
    shelf.put(bench)
    expect json.decode<Shelf>(json.encode(shelf)).bench_for(none) == some(bench)
    if not bench.rack.in_hand().is_worked() { continue }
    tray.keep_own(bench.rack)
    kept.add(model.in_hand)
  }

  expect seats.candidates(tray).reversed().map(rod => rod.description()) == kept.keys()
}

// Whether these rods and the target's missing parts fit in 14 steps.
fn fit(samples: [Sample], parts: [Text]) -> Bool {
  Set.of(samples.filter(sample => sample.source != "").map(sample => sample.text) + parts).size
    <= 14
}

test "from any mess, each hint undoes no more than it must, and makes one missing part" (
  seed: u32,
) {
  var chance = random.new(seed)
  level = pick(edit chance, book.levels[16..])
  parts = level.solution.rods.filter(rod => rod.is_worked()).map(rod => rod.description())
  var bench = Bench.for_level(level), model = model_of(bench)
  for _ in 0..chance.below(50) {
    if not bench.is_matched() {
      press_both(edit bench, edit model, any_press(edit chance, bench))
    }
  }

  expect follow_the_hints(bench).is_matched()
  while not bench.is_matched() {
    bench.buy_hint()
    model.spent += 1
    var kept = model.rack.size
    while not fit(model.rack[..kept], parts) { kept -= 1 }
    while model.rack.size > kept {
      expect bench.hint() == some(Hint.go_back(kept - 1))
      press_both(edit bench, edit model, :undo)
    }

    for _ in 0..2 {
      if bench.hint() is some(:take_up(rod)) { press_both(edit bench, edit model, :take_up(rod)) }
    }

    before = model.texts()
    some(:make(move)) = bench.hint() else panic("the hint has come to its move")
    press_both(edit bench, edit model, :make(move))
    expect parts.has(model.in_hand) and not before.has(model.in_hand)
  }
}

test "a flower's parts can be made in any order, for three stars" (seed: u32) {
  var chance = random.new(seed)
  level = pick(edit chance, book.levels[16..])
  var bench = Bench.for_level(level)
  while not bench.is_matched() {
    rod = pick(edit chance, level.solution.rods)
    if bench.rack.rods.has(rod) { continue }
    if rod is :plain(color) { expect bench.take_up(:fresh(color)) }
    source = bench.rack.rods.find(rod.source() else continue) else continue
    expect bench.take_up(:rod(source)) and bench.make(bench.rack.move_for(rod) else continue)
  }

  expect bench.grade()?.stars == some(3) and play_the_solution(level).spent == bench.spent
}
