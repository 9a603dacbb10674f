import json
import test_tabs { BrowserTab, css, role, wait }
import ../helpers { glass_at, open_flower, open_page, open_still, open_with, play, saved_tray }
import ../paint/design { Design }
import ../rules/book
import ../rules/rack { Rack }
import ../rules/recipe
import ../rules/tray { Tray }

with test_tabs

// From straight above, the ball's center is a little over the canvas's.
fn glass_in_middle(tab: BrowserTab) -> Text {
  for _ in 0..5 { tab.press_in(css(".showcase"), "down") }
  glass_at(tab, "#paperweight", 0.0, 0.089)
}

// A row of pixels across the paperweight, which changes if it moves.
fn fingerprint(tab: BrowserTab) -> List<Int> {
  List.filled_by(12, at => tab.color_at(css("#paperweight"), 150.0 + 30.0 * F64(at), 400.0).g)
}

test "the paperweight is empty until a rod is finished" {
  tab = open_still()
  play(tab, ["Dip in white", "Paperweight"])
  expect tab.is_visible("It's empty for now. Every rod that you finish is sliced and set in it.")
  expect glass_in_middle(tab) == "blue"
  play(tab, ["Go to the bench", "Dip in blue", "See it in the paperweight"])
  expect tab.is_visible("It holds slices of 1 rod.") and glass_in_middle(tab) == "red"
}

test "each finished rod is kept once, with the newest in the middle" {
  tab = open_still()
  play(tab, ["Dip in white", "Dip in blue", "Make it again", "Dip in white", "Dip in blue"])
  play(tab, ["Next flower", "Dip in white", "Dip in violet", "Pinch to 5 points"])
  tab.reload()
  tab.click("Paperweight")
  expect tab.is_visible(role(:img, "A paperweight of 2 different rods"))
  expect glass_in_middle(tab) == "yellow"
}

test "it turns by itself until it's held still" {
  tab = open_page()
  play(tab, ["Dip in white", "Dip in blue", "Paperweight"])
  turning = fingerprint(tab)
  wait(1s)
  tab.click("Hold still")
  still = fingerprint(tab)
  wait(1s)
  expect still != turning and fingerprint(tab) == still
}

test "a drag turns it, and a drag that's interrupted lets go" {
  tab = open_page()
  play(tab, ["Dip in white", "Dip in blue", "Paperweight"])
  before = fingerprint(tab)
  tab.finger_down(css(".showcase"), 300.0, 400.0)
  tab.finger_move(css(".showcase"), 350.0, 400.0)
  held = fingerprint(tab)
  wait(1s)
  expect held != before and fingerprint(tab) == held
  tab.cancel_touch()
  wait(1s)
  expect fingerprint(tab) != held
}

fn open_with_two_rods() -> BrowserTab {
  tab = open_still()
  play(tab, ["Dip in white", "Dip in blue", "Next flower"])
  play(tab, ["Dip in white", "Dip in violet", "Pinch to 5 points", "Paperweight"])
  tab
}

test "rods can be taken out and put back, and the choice is kept" {
  tab = open_with_two_rods()
  expect ["Bullseye", "Periwinkle"].map(
    name => glass_at(tab, "[aria-label={name}] canvas", 0.0, 0.0)
  ) == ["red", "yellow"]
  tab.click("Periwinkle")
  expect tab.is_visible("It holds slices of 1 rod.") and glass_in_middle(tab) == "red"
  expect tab.is_disabled("Rearrange")
  play(tab, ["Bullseye", "Green ground"])
  tab.reload()
  tab.click("Paperweight")
  expect tab.is_visible("Pick some of your rods to set in it.") and glass_in_middle(tab) == "green"
  tab.click("Periwinkle")
  expect glass_in_middle(tab) == "yellow"
}

test "Rearrange brings each rod to the middle in turn" {
  tab = open_with_two_rods()
  tab.click("Rearrange")
  expect glass_in_middle(tab) == "red"
  tab.click("Rearrange")
  expect glass_in_middle(tab) == "yellow"
}

// The pattern and the ground that are chosen.
fn choices(tab: BrowserTab) -> (List<Text>, Text?) {
  ground = tab.attribute(css(".grounds [aria-pressed=true]"), "aria-label")
  (tab.texts(css(".segmented [aria-pressed=true]")), ground)
}

test "the design outlasts a reload, and one that can't be read is set aside at the next save" {
  set_time_limit(2m)
  tab = open_with_two_rods()
  play(tab, ["Circlets", "Rearrange", "Green ground"])
  tab.reload()
  tab.click("Paperweight")
  expect choices(tab) == (["Circlets"], "Green ground") and glass_in_middle(tab) == "red"
  expect tab.stored(:local, "design") == `{"pattern":"circlets","ground":"green","shift":1}`

  spiral = `{"pattern":"spiral","ground":"green","shift":1}`
  tab.store(:local, "design", spiral)
  tab.reload()
  tab.click("Paperweight")
  expect choices(tab) == (["Rings"], "Blue ground")
  expect tab.count(css(".tray [aria-pressed=true]")) == 2
  tab.click("Red ground")
  expect tab.stored(:local, "design") == `{"pattern":"rings","ground":"red","shift":0}`
  expect tab.stored(:local, "design.unread") == spiral
}

test "each pattern looks different" {
  tab = open_with_two_rods()
  var looks = Set<List<Int>>()
  for pattern in ["Circlets", "Close pack", "Rings"] {
    tab.click(pattern)
    expect tab.texts(css(".segmented [aria-pressed=true]")) == [pattern]
    looks.add(fingerprint(tab))
  }

  expect looks.size == 3
}

test "a picture of it can be saved" {
  tab = open_with_two_rods()
  tab.click("Save a picture")

  // The browser encodes the picture in real time, which one long wait on the test's clock would
  // skip.
  while tab.downloads().is_empty() { wait(10ms) }
  expect tab.downloads().size == 1
  file = tab.downloads()[0]
  expect file.name == "paperweight.png" and file.body[1..4] == "PNG".bytes
}

// There are 56 of these, which is more than the paperweight holds.
fn two_color_racks() -> List<Rack> {
  var racks = List<Rack>()
  for core in Color.all {
    for coat in Color.all.filter(color => color != core) {
      racks.push(recipe.replay(core, [:dip(coat)]) else panic("a dip can be made"))
    }
  }

  racks
}

// My flower 1 is the oldest.
fn own_rods(count: Size, taken_out: [Int] = []) -> Tray {
  var tray = Tray {}
  for rack in two_color_racks()[..count] { tray.keep_own(rack) }
  for number in taken_out { tray.canes[number - 1].wants_seat = false }
  tray
}

test "when there are too many rods, the newest are set, and it says so" {
  tab = open_with(own_rods(56))
  expect tab.is_visible("It has room for the newest 48 of these 56 rods.")
  expect tab.is_visible(role(:img, "A paperweight of 48 different rods"))
  expect glass_in_middle(tab) == "green"
}

test "two tabs add to the same tray, and neither undoes the other's choice" {
  (one, other) = (open_still(), open_still())
  play(other, ["Dip in white"])
  play(one, ["Dip in white", "Dip in blue", "Paperweight", "Bullseye"])
  play(other, ["Dip in blue", "Next flower", "Dip in white", "Dip in violet", "Pinch to 5 points"])
  expect one.count(css(".tray button")) == 2
  expect ["Bullseye", "Periwinkle"].map(name => one.attribute(name, "aria-pressed") else "")
    == ["false", "true"]
}

test "a damaged rod in the tray is passed over, and its neighbors' buttons still work" {
  tab = open_still()
  bad = `{"name":"Bad","core":"red","moves":[{"bundle":[6,3]}]}`
  good = `{"name":"Good","core":"green","moves":[{"dip":"white"}]}`
  tab.store(:local, "tray", `{"canes":[` + "{bad},{good}]}")
  tab.click("Paperweight")
  expect tab.count(css(".tray button")) == 1 and glass_in_middle(tab) == "green"
  tab.click("Good")
  expect tab.is_visible("Pick some of your rods to set in it.")
}

test "a rod that was taken out is in the paperweight when the player asks to see it there" {
  tab = open_still()
  play(tab, ["Dip in white", "Dip in blue", "Paperweight", "Bullseye", "Bench", "Make it again"])
  play(tab, ["Dip in white", "Dip in blue", "See it in the paperweight"])
  expect tab.is_visible("It holds slices of 1 rod.") and glass_in_middle(tab) == "red"
}

// The names of the rods, in the order that the tray shows them.
fn tray_order(tab: BrowserTab) -> List<Text> {
  List.filled_by(tab.count(css(".tray button")), place => {
    tab.attribute(css(".tray button:nth-child({place + 1})"), "aria-label") else ""
  })
}

test "a rod that's pressed goes back in its own place, and one that's asked for as the newest" {
  set_time_limit(2m)
  tab = open_with_two_rods()
  open_flower(tab, "Daisy")
  play(tab, ["Dip in white", "Bundle 8 copies", "Around rod 1", "Dip in green"])
  play(tab, ["Paperweight", "Bullseye"])
  expect tab.count(css(".tray [aria-pressed=true]")) == 2
  if each("pressed", "asked for") == "pressed" {
    tab.click("Bullseye")
    expect tray_order(tab) == ["Bullseye", "Periwinkle", "Daisy"]
  } else {
    open_flower(tab, "Bullseye")
    play(tab, ["Dip in white", "Dip in blue", "See it in the paperweight"])
    expect tray_order(tab) == ["Periwinkle", "Daisy", "Bullseye"]
  }

  expect tab.count(css(".tray [aria-pressed=true]")) == 3
}

type Past = never_made | in_it | taken_out | crowded_out | taken_and_crowded_out

fn tray_after(past: Past, rack: Rack) -> Tray {
  var tray = Tray {}
  if past != :never_made { tray.keep("Bullseye", rack) }
  if past is :taken_out | :taken_and_crowded_out { tray.canes[0].wants_seat = false }

  // With 47 newer rods, it has the last seat.
  for newer in two_color_racks()[..if past is :in_it | :taken_out { 47 } else { 48 }] {
    tray.keep_own(newer)
  }

  tray
}

test "a rod that's asked for is in the paperweight, whatever became of it, and no other changes" {
  set_time_limit(4m)
  bullseye = book.levels[0].solution
  before = tray_after(each(Past.all), bullseye)
  tab = open_still()
  tab.store(:local, "tray", json.encode(before))
  if each("matched", "made freely") == "matched" {
    play(tab, ["Dip in white", "Dip in blue", "See it in the paperweight"])
  } else {
    open_flower(tab, "Free bench")
    play(tab, ["Start from red", "Dip in white", "Dip in blue"])
    if tab.is_enabled(css(".keep button")) { tab.click(css(".keep button")) }
  }

  after = saved_tray(tab)
  expect Design {}.arrange(after).has(bullseye.in_hand())
  expect after.canes.filter(cane => cane.rod() != some(bullseye.in_hand()))
    == before.canes.filter(cane => cane.rod() != some(bullseye.in_hand()))
  expect after.canes.count(cane => cane.rod() == some(bullseye.in_hand())) == 1
}

// The numbers of the rods, in the order that the tray shows them, and whether each looks chosen.
fn on_show(tab: BrowserTab) -> List<(Int, Bool)> {
  tab.screen().split_text("[My flower ").list()[1..].map(rest => {
    (number, state) = rest.cut(']').0.cut(',')
    (number.to_int() else panic("it's numbered"), state == " on")
  })
}

fn without_seats(tab: BrowserTab) -> List<Int> {
  on_show(tab).filter(rod => not rod.1).map(rod => rod.0)
}

test "a rod that's crowded out doesn't look chosen, and a press gives it a seat" {
  set_time_limit(2m)
  tab = open_with(own_rods(50))
  expect without_seats(tab) == [1, 2] and on_show(tab).size == 50
  tab.press_in("My flower 1", "enter")
  expect without_seats(tab) == [2, 3] and on_show(tab)[49..] == [(1, true)]
  expect tab.is_focused(role(:button, "My flower 1")) and glass_in_middle(tab) == "white"
  tab.click("My flower 50")
  expect without_seats(tab) == [2, 50] and on_show(tab).size == 50
}

test "a rod that's pressed twice keeps its place, and the paperweight is as it was" {
  tab = open_with(own_rods(3))
  before = fingerprint(tab)
  tab.click("My flower 1")
  expect on_show(tab) == [(1, false), (2, true), (3, true)] and fingerprint(tab) != before
  tab.click("My flower 1")
  expect on_show(tab) == [(1, true), (2, true), (3, true)] and fingerprint(tab) == before
}

// A plain model of the tray, which follows README.md. Rods go by their numbers, oldest first.
data Model { order: List<Int>, taken_out: List<Int> }

fn Model.seated(self) -> List<Int> {
  var seated = List<Int>()
  for number in @order.reversed() {
    if seated.size < 48 and not @taken_out.has(number) { seated.push(number) }
  }

  seated
}

fn Model.press(edit self, number: Int) {
  if @seated().has(number) { return @taken_out.push(number) }
  @taken_out.retain(other => other != number)
  if @seated().has(number) { return }
  @order.retain(other => other != number)
  @order.push(number)
}

test "the rods that look chosen are those in the paperweight, whichever are pressed" {
  set_time_limit(4m)
  racks = two_color_racks()
  var model = Model { order: List.filled_by(52, at => at + 1), taken_out: [2, 30] }
  tab = open_with(own_rods(52, taken_out: model.taken_out))
  tab.click("Rearrange")

  // These go in and out on both sides of the last seat, with room to spare and with none.
  for number in [30, 4, 5, 2, 52, 6, 7, 8, 9, 10, 6, 52, 7, 8, 9, 1, 10, 3, 3, 3] {
    button = role(:button, "My flower {number}")
    tab.press_in(button, "enter")
    model.press(number)
    seated = model.seated()
    expect on_show(tab) == model.order.map(rod => (rod, seated.has(rod)))
    expect Design {}.arrange(saved_tray(tab)) == seated.map(rod => copy racks[rod - 1].in_hand())
    expect tab.is_focused(button)
  }
}

test "a press reaches its own rod, even if another tab has just moved it" {
  tab = open_with(own_rods(3))
  var moved = saved_tray(tab)
  moved.canes.rotate_left(1)
  tab.store(:local, "tray", json.encode(moved), is_heard: false)
  tab.click("My flower 2")
  expect on_show(tab) == [(2, false), (3, true), (1, true)]
}

test "Rearrange and Save a picture are above the tray, so 48 rods don't push them off a phone" {
  set_time_limit(2m)
  tab = open_with(own_rods(48))
  tab.resize(390, 800)
  for button in ["Rearrange", "Save a picture"] {
    box = tab.bounding_box(button)
    expect 0.0 <= box.y and box.y + box.height <= min(800.0, tab.bounding_box(css(".tray")).y)
  }
}
