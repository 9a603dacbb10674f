// Double clicks, on every screen. test/slow_presses.py has double taps on a slow phone.
import test_tabs { BrowserTab, css, wait }
import ./helpers {
  Walk, all_that_is_saved, buttons_on, counts, in_hand, name_in, open_flower, open_page, open_still,
  play, rack, status,
}

with test_tabs

// Clicks whatever is under the pointer after this long.
fn click_after(tab: BrowserTab, pause: Duration) {
  wait(pause)
  tab.pointer_down()
  tab.pointer_up()
}

fn click_twice(tab: BrowserTab, control: Str, apart: Duration = 150ms) {
  tab.hover(control)
  for pause in [1s, apart] { click_after(tab, pause) }
}

test "a double click on Cancel only cancels the bundle" {
  tab = open_page()
  flower = each("Daisy", "Free bench")
  open_flower(tab, flower)
  play(tab, ["Dip in white", "Bundle 8 copies"])
  if each(false, true) { tab.double_click("Cancel") } else { click_twice(tab, "Cancel") }
  expect tab.count(css("#rack.choosing")) == 0
  expect in_hand(tab) == "Your rod: yellow rod, coated white"
  expect flower != "Daisy" or counts(tab) == ["1", "5"]
  click_after(tab, 1s)
  expect in_hand(tab) == "Your rod: yellow rod"
}

test "a mouse's second click is dropped 8 pixels from the first, and counts at 14" {
  (pixels, rod) = each((8.0, "yellow rod, coated white"), (14.0, "yellow rod"))
  tab = open_page()
  open_flower(tab, "Daisy")
  play(tab, ["Dip in white", "Bundle 8 copies"])
  box = tab.bounding_box("Cancel")
  (x, y) = (box.x + box.width / 2.0, box.y + box.height / 2.0)
  tab.point_at(css("html"), x, y)
  click_after(tab, 1s)
  tab.point_at(css("html"), x + pixels, y)
  click_after(tab, 150ms)
  expect tab.count(css("#rack.choosing")) == 0
  expect in_hand(tab) == "Your rod: {rod}" and counts(tab) == ["1", "5"]
}

test "both halves of a double click on Undo count" {
  tab = open_page()
  open_flower(tab, "Free bench")
  play(tab, ["Dip in red", "Pinch to 6 points", "Dip in white", "Bundle 6 copies", "Around rod 2"])
  if each(false, true) { tab.double_click("Undo") } else { click_twice(tab, "Undo") }
  expect in_hand(tab) == "Your rod: yellow rod, coated red, pinched to 6 points"
}

test "a click counts again after half a second, and a key counts at once" {
  tab = open_page()
  open_flower(tab, "Daisy")
  play(tab, ["Dip in white", "Dip in pink", "Dip in green", "Bundle 8 copies"])
  click_twice(tab, "Cancel", apart: 499ms)
  expect rack(tab) == (4, "4")
  tab.press("enter")
  expect rack(tab) == (3, "3")
  play(tab, ["Bundle 8 copies"])
  click_twice(tab, "Cancel", apart: 500ms)
  expect rack(tab) == (2, "2")
}

test "a double click on the winning move is one move" {
  tab = open_page()
  tab.click("Dip in white")
  tab.double_click("Dip in blue")
  play(tab, [])
  expect tab.is_visible("Flawless") and counts(tab) == ["2", "4"]
}

test "a double click that begins on a cooling tool doesn't press the result" {
  tab = open_page()
  tab.set_frame_rate(20)
  tab.resize(390, 800)
  play(tab, ["Dip in white", "Dip in blue"])
  place = tab.bounding_box(css("aside .ghost"))
  play(tab, ["Make it again", "Dip in white"])
  tab.click("Dip in blue")
  tab.point_at(css("html"), place.x + 20.0, place.y + 10.0)
  click_after(tab, 700ms)
  expect not tab.is_visible("Flawless")
  click_after(tab, 400ms)
  expect tab.is_visible("Flawless")
  click_after(tab, 1s)
  expect counts(tab) == ["0", "4"]
}

const to_a_tray: List<Text> = [
  "Dip in white", "Dip in blue", "Next flower", "Dip in white", "Dip in violet",
  "Pinch to 5 points", "Paperweight",
]

type Scene = bundle | cleared | result | book | tray | copier

fn set_scene(tab: BrowserTab, scene: Scene) {
  match scene {
    :bundle => {
      open_flower(tab, "Marguerite")
      play(tab, ["Dip in red", "Dip in white", "Bundle 8 copies"])
    }
    :cleared => {
      open_flower(tab, "Free bench")
      play(tab, ["Dip in red", "Dip in white", "Start over"])
    }
    :result => play(tab, ["Dip in white", "Dip in blue"])
    :book => play(tab, ["Dip in white", "Pattern book"])
    :tray => for button in to_a_tray { tab.click(button) }
    :copier => {
      set_scene(tab, :tray)
      play(tab, ["Copy in another color", "Copy Bullseye", "Change red", "To green"])
    }
  }
}

fn on_show(tab: BrowserTab) -> List<Text> {
  buttons_on(tab) + tab.texts(css("h2, .counts dd, [role=status]"))
}

// One tab gets a double click. The other gets one click, and a second only if the same button is
// then in the same place, and says that it does the same thing.
fn compare_a_double_click(hasty: BrowserTab, careful: BrowserTab, label: Str) {
  name = name_in(label)
  careful.hover(name)
  box = careful.bounding_box(name)
  (x, y) = (box.x + box.width / 2.0, box.y + box.height / 2.0)
  brings_back = name == "Undo" and status(careful).contains("brings back")
  click_after(careful, 1s)
  if buttons_on(careful).has(label) and not brings_back {
    now = careful.bounding_box(name)
    if 0.0 < x - now.x < now.width and 0.0 < y - now.y < now.height { click_after(careful, 1s) }
  }

  click_twice(hasty, name)
  expect (label, on_show(hasty)) == (label, on_show(careful))
  expect (label, all_that_is_saved(hasty)) == (label, all_that_is_saved(careful))
}

test "on every screen, a second click counts exactly when it was on offer at the first" {
  set_time_limit(8m)
  scene = each(Scene.all)
  tabs = ["hasty", "careful"].map(browser => {
    tab = open_still(browser: browser)
    set_scene(tab, scene)
    tab
  })

  var walk = Walk(Int(scene))
  for _ in 0..12 {
    label = walk.choose(buttons_on(tabs[0]).filter(button => not button.starts_with("Zoom")))
    compare_a_double_click(tabs[0], tabs[1], label)
  }
}
