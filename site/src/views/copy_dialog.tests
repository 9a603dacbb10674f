import json
import test_tabs { BoundingBox, BrowserTab, css, role, wait }
import ../helpers {
  all_that_is_saved, counts, glass_at, in_hand, open_at, open_flower, open_still, open_with, play,
  saved_tray,
}
import ../rules/book
import ../rules/glass { Color }
import ../rules/recipe { Origin }
import ../rules/tray { Cane, Tray }

with test_tabs

const copy_button = "Copy in another color"

fn tray_of(flowers: [Str]) -> Tray {
  var tray = Tray {}
  for level in book.levels.filter(level => flowers.has(level.name)) {
    tray.keep(level.name, level.solution)
  }

  tray
}

fn try_copy(tab: BrowserTab, name: Str, from: Str, to: Str) {
  play(tab, [copy_button, "Copy {name}", "Change {from}", "To {to}"])
}

fn keep_copy(tab: BrowserTab, name: Str, from: Str, to: Str) {
  try_copy(tab, name, from, to)
  tab.click("Keep the copy")
}

fn preview(tab: BrowserTab) -> Text { tab.attribute(css("#preview"), "aria-label") else "" }

fn note(tab: BrowserTab) -> Text { tab.texts(css("dialog [role=status]")).join("|") }

// The rods that are saved, oldest first, with whether each one's button shows a seat.
fn rods(tab: BrowserTab) -> List<Text> {
  saved_tray(tab).canes.map(cane => {
    has_seat = tab.attribute(role(:button, cane.name), "aria-pressed") == some("true")
    rod = cane.rod() else panic("it isn't damaged")
    "{cane.name}: {rod.description()}{if has_seat { "" } else { " (out)" }}"
  })
}

const bullseye = "Bullseye: red rod, coated white, coated blue"

test "a copy is kept like any rod, and changes no score and no unfinished rod" {
  set_time_limit(2m)
  tab = open_still()
  tab.click("Paperweight")
  expect not tab.is_visible(copy_button)
  play(tab, ["Bench", "Dip in white", "Dip in blue", "Next flower", "Dip in white", "Paperweight"])
  expect tab.is_visible(copy_button)
  keep_copy(tab, "Bullseye", "blue", "green")
  tab.reload()
  expect tab.texts(css("h2")) == ["Periwinkle"] and counts(tab) == ["1", "5"]
  expect in_hand(tab) == "Your rod: yellow rod, coated white"
  tab.click("Pattern book")
  expect tab.is_visible("1 of 24 matched · 3 of 72 stars")
  tab.click("Paperweight")
  first = "My flower 1: red rod, coated white, coated green"
  expect rods(tab) == [bullseye, first]

  // It can be copied again, and the free bench goes on from the copies' numbers.
  keep_copy(tab, "My flower 1", "green", "red")
  open_flower(tab, "Free bench")
  play(tab, ["Start from yellow", "Dip in pink", "Set it in the paperweight", "Paperweight"])
  second = "My flower 2: red rod, coated white, coated red"
  third = "My flower 3: yellow rod, coated pink"
  expect rods(tab) == [bullseye, first, second, third]
  tab.click("My flower 1")
  expect rods(tab) == [bullseye, "{first} (out)", second, third]
  tab.click("My flower 1")
  expect rods(tab) == [bullseye, first, second, third]
}

test "only a rod's own colors can be changed, and the copy is shown before it's kept" {
  tab = open_with(tray_of(["Daisy"]))
  play(tab, [copy_button, "Copy Daisy"])
  expect tab.texts(css("[aria-label^=Change]")) == ["Yellow", "White", "Green"]
  expect tab.count(css("[aria-label^='To ']")) == 8 and tab.is_disabled("Keep the copy")
  expect glass_at(tab, "#preview", 0.0, 0.0) == "yellow"
  play(tab, ["Change yellow", "To red"])
  expect preview(tab)
    == "The copy: red rod, coated white, 8 of these around (red rod), coated green"
  expect glass_at(tab, "#preview", 0.0, 0.0) == "red" and note(tab) == "It will be My flower 1."
  tab.press("escape")
  expect tab.count(css("dialog")) == 0
  expect rods(tab)
    == ["Daisy: yellow rod, coated white, 8 of these around (yellow rod), coated green"]
}

test "the color changes in both the petals and the heart" {
  tab = open_with(tray_of(["Columbine"]))
  keep_copy(tab, "Columbine", "white", "pink")
  expect rods(tab)[1]
    == "My flower 1: yellow rod, coated pink, coated violet, 5 of these around "
      + "(yellow rod, coated pink, pinched to 5 points), coated green"
}

test "a color can't be changed to itself, whichever is chosen first" {
  tab = open_with(tray_of(["Bullseye"]))
  try_copy(tab, "Bullseye", "red", "blue")
  expect tab.is_disabled("To red") and tab.is_enabled("Keep the copy")
  tab.click("Change blue")
  expect tab.texts(css("dialog [aria-pressed=true]")) == ["Blue"] and preview(tab) == bullseye
  expect tab.is_disabled("To blue") and tab.is_disabled("Keep the copy")
  expect note(tab) == "Now choose its new color."
}

test "Cancel and Escape leave everything as it was, at each stage" {
  set_time_limit(2m)
  var tray = tray_of(["Bullseye", "Daisy"])
  tray.canes[0].wants_seat = false
  tab = open_with(tray)
  play(tab, ["Bench", "Dip in white", "Paperweight"])
  (screen, stored) = (tab.screen(), all_that_is_saved(tab))
  uses_escape = each(false, true)
  for name in ["Bullseye", "Daisy"] {
    presses: List<Text> = [copy_button, "Copy {name}", "Change white", "To pink"]
    for count in 1..=presses.size {
      for button in presses[..count] { play(tab, [button]) }
      expect tab.screen() != screen
      if uses_escape { tab.press("escape") } else { tab.click("Cancel") }
      expect tab.screen() == screen and all_that_is_saved(tab) == stored
      expect tab.is_focused(copy_button)
    }
  }
}

test "leaving the screen ends the choice of a rod" {
  tab = open_with(tray_of(["Bullseye"]))
  play(tab, [copy_button, "Bench", "Paperweight", "Bullseye"])
  expect rods(tab) == ["{bullseye} (out)"]
}

fn tab_to(tab: BrowserTab, label: Str) {
  for _ in 0..30 {
    if tab.is_focused(role(:button, label)) { return }
    tab.press("tab")
  }

  panic("Tab never reached {label}")
}

test "a rod that has no seat can be copied by keyboard alone, and still has none" {
  tab = open_with(tray_of(["Marguerite"]))
  tab.click("Marguerite")
  tab.reload()
  tab.press_in(role(:tab, "Paperweight"), "enter")
  for button in [copy_button, "Copy Marguerite", "Change white", "To aqua", "Keep the copy"] {
    tab_to(tab, button)
    tab.press("enter")
  }

  expect rods(tab) == [
    "Marguerite: white rod, 8 of these around (yellow rod, coated red), coated green (out)",
    "My flower 1: aqua rod, 8 of these around (yellow rod, coated red), coated green",
  ]
  expect tab.is_focused(copy_button)
}

test "one Escape ends the choice of a rod, wherever the focus is, and leaves a waiting bundle" {
  tab = open_with(tray_of(["Bullseye"]))
  open_flower(tab, "Daisy")
  play(tab, ["Dip in white", "Bundle 8 copies", "Paperweight", copy_button])
  match each("on a rod, with its tip", "on the screen's tab", "nowhere") {
    "nowhere" => tab.click(css("h1"))
    "on the screen's tab" => tab.focus(role(:tab, "Paperweight"))
    else => tab_to(tab, "Copy Bullseye")
  }

  wait(1s)
  expect not tab.is_visible(copy_button)
  tab.press("escape")
  expect tab.is_focused(copy_button)
  tab.click("Bench")
  expect tab.is_visible("Around rod 1")
}

// Bullseye is the oldest, and the others are pinched.
fn full_tray(count: Size = 48) -> Tray {
  var tray = tray_of(["Bullseye"])
  for number in 0..count - 1 {
    origins = List.filled(1 + number / 72, Origin.pinch(4 + number / 8 % 9))
    tray.keep("Star {number}", recipe.replay(Color.all[number % 8], origins) else panic("they fit"))
  }

  tray
}

fn is_on_screen(box: BoundingBox) -> Bool {
  0.0 <= box.x and box.x + box.width <= 390.0 and 0.0 <= box.y and box.y + box.height <= 800.0
}

test "a copy takes the oldest seat of a full paperweight, and the dialog fits a phone" {
  set_time_limit(2m)
  tab = open_with(full_tray())
  tab.resize(390, 800)
  before = rods(tab)
  expect before.size == 48 and not before.any(rod => rod.ends_with("(out)"))
  try_copy(tab, "Bullseye", "red", "violet")
  for part in ["dialog", "#preview", "[aria-label='To green']", "dialog .primary"] {
    expect is_on_screen(tab.bounding_box(css(part)))
  }

  expect tab.bounding_box(css("#preview")).width >= 320.0
  expect not tab.overflows_horizontally(css("html"))
    and not tab.overflows_horizontally(css("dialog"))
  tab.click("Keep the copy")
  after = rods(tab)
  expect after[0] == "{bullseye} (out)" and after[1..48] == before[1..]
  expect after[48..] == ["My flower 1: violet rod, coated white, coated blue"]
}

test "a phone shows Cancel and the first rods to choose from, however long the tray is" {
  set_time_limit(2m)
  tab = open_with(full_tray(count: each(1, 48, 150)))
  tab.resize(390, 800)
  play(tab, [copy_button])
  for button in ["Cancel", "Copy Bullseye"] { expect is_on_screen(tab.bounding_box(button)) }
  tab.press("tab")
  expect tab.is_focused("Copy Bullseye")
}

test "a double click neither closes the dialog nor presses a rod that's under it" {
  set_time_limit(2m)
  tab = open_with(full_tray())
  before = rods(tab)
  play(tab, [copy_button])
  tab.double_click("Copy Star 4")
  play(tab, ["Change violet", "To red"])
  tab.click("Cancel")
  try_copy(tab, "Bullseye", "red", "violet")
  tab.double_click("Keep the copy")
  expect rods(tab).size == 49 and rods(tab)[1..48] == before[1..]
}

test "a copy that's its own heart, or just a plain rod, outlasts a reload and is copied again" {
  set_time_limit(2m)
  tab = open_with(tray_of(["Daisy"]))
  keep_copy(tab, "Daisy", "yellow", "white")
  tab.reload()
  tab.click("Paperweight")
  keep_copy(tab, "My flower 1", "white", "pink")
  expect rods(tab)[1..] == [
    "My flower 1: white rod, 8 of these around (white rod), coated green",
    "My flower 2: pink rod, 8 of these around (pink rod), coated green",
  ]

  tab.store(:local, "tray", json.encode(tray_of(["Bullseye"])))
  keep_copy(tab, "Bullseye", "blue", "red")
  keep_copy(tab, "My flower 1", "white", "red")
  tab.reload()
  tab.click("Paperweight")
  keep_copy(tab, "My flower 2", "red", "aqua")
  expect rods(tab)[2..] == ["My flower 2: red rod", "My flower 3: aqua rod"]
  expect tab.is_visible("It holds slices of 4 rods.")
}

test "a copy that's in the tray already is named, and gets a seat instead of a number" {
  tab = open_with(tray_of(["Bullseye"]))
  keep_copy(tab, "Bullseye", "blue", "green")
  tab.click("Bullseye")
  try_copy(tab, "My flower 1", "green", "blue")
  expect note(tab) == "You have this rod already, as Bullseye."
  tab.click("Keep the copy")
  expect rods(tab) == ["My flower 1: red rod, coated white, coated green", bullseye]
}

test "a copy that's a flower's target doesn't match it, or touch the work on it" {
  var tray = Tray {}
  tray.keep_own(recipe.replay(:red, [:dip(:white), :dip(:pink)]) else panic("they're dips"))
  tab = open_with(tray)
  play(tab, ["Bench", "Dip in white", "Paperweight"])
  before = all_that_is_saved(tab).filter(((key, _)) => key != "tray")
  keep_copy(tab, "My flower 1", "pink", "blue")
  expect rods(tab)[1] == "My flower 2: red rod, coated white, coated blue"
  expect all_that_is_saved(tab).filter(((key, _)) => key != "tray") == before
  tab.click("Bench")
  expect in_hand(tab) == "Your rod: red rod, coated white" and counts(tab) == ["1", "4"]
}

test "a tray of only damaged rods has nothing to copy" {
  tab = open_with(Tray { canes: [Cane { name: "Bad", core: :red, origins: [:bundle(6, 3)] }] })
  expect tab.is_visible("Rearrange") and not tab.is_visible(copy_button)
}

test "two tabs that copy at once lose nothing, even if one can't save at first" {
  set_time_limit(2m)
  (one, other) = (open_with(tray_of(["Bullseye"])), open_still())
  other.click("Paperweight")
  (is_full, color) = (each(false, true), each("green", "pink"))
  try_copy(one, "Bullseye", "blue", color)
  if is_full {
    one.set_storage_full(true)
    one.click("Keep the copy")
    one.set_storage_full(false)
  }

  keep_copy(other, "Bullseye", "blue", "green")
  other.click("Bullseye")
  one.click(if is_full { "Circlets" } else { "Keep the copy" })
  var expected: List<Text> = [
    "{bullseye} (out)",
    "My flower 1: red rod, coated white, coated green",
  ]
  if color == "pink" {
    expected.push("My flower 2: red rod, coated white, coated pink")
  }

  expect rods(one) == expected and rods(other) == expected
}

test "a flower that's matched after a copy made its rod is scored, and the rod keeps its name" {
  set_time_limit(2m)
  tab = open_at("Free bench")
  play(tab, ["Start from red", "Dip in white", "Dip in green", "Set it in the paperweight"])
  tab.click("Paperweight")
  keep_copy(tab, "My flower 1", "green", "blue")
  tab.click("My flower 2")
  open_flower(tab, "Bullseye")
  play(tab, ["Dip in white", "Dip in blue", "Pattern book"])
  expect tab.texts(css("main li:first-child :is(strong, small)"))
    == ["Bullseye", "Best 2 · 4 to beat"]
  expect tab.attribute(css("main li:first-child .stars"), "aria-label") == "3 of 3 stars"

  first = "My flower 1: red rod, coated white, coated green"
  second = "My flower 2: red rod, coated white, coated blue"
  tab.click("Paperweight")
  expect rods(tab) == [first, "{second} (out)"]
  play(tab, ["Bench", "See it in the paperweight"])
  expect rods(tab) == [first, second] and tab.count(css(".tray button")) == 2
}
