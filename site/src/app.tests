import test_tabs { BrowserTab, css, role, wait }
import ./helpers {
  Walk, all_that_is_saved, buttons_on, click_after, click_twice, counts, in_hand, name_in, open_at,
  open_flower, open_page, open_still, play, rack, status,
}

with test_tabs

test "the first flower offers only its own tools, and can be made flawlessly" {
  tab = open_page()
  expect tab.texts(css(".tool")) == ["White", "Red", "Blue"]
  expect counts(tab) == ["0", "4"] and status(tab) == "You have a plain red rod."
  play(tab, ["Dip in white", "Dip in blue"])
  expect tab.is_visible("Flawless") and tab.is_visible(role(:img, "3 of 3 stars"))
  expect tab.is_visible("You made it in 2 moves. It can't be done in fewer.")
  tab.click("Next flower")
  expect tab.texts(css("h2")) == ["Periwinkle"] and counts(tab) == ["0", "5"]
}

test "a color that's dipped twice is one layer, and two moves" {
  tab = open_page()
  play(tab, ["Dip in white", "Dip in white"])
  expect status(tab) == "More white on white is still one layer."
  expect tab.texts(css("#rack li")) == ["1", "2"]
  play(tab, ["Dip in blue"])
  expect tab.is_visible("You beat the count") and tab.is_visible(role(:img, "2 of 3 stars"))
  expect tab.is_visible("You made it in 3 moves. It can be done in 2.")
}

test "Undo brings back the rod but not the move" {
  tab = open_page()
  expect tab.is_disabled("Undo")
  play(tab, ["Dip in blue", "Dip in white", "Undo"])
  expect in_hand(tab) == "Your rod: red rod, coated blue" and counts(tab) == ["2", "4"]
  tab.press("ctrl+z")
  expect status(tab) == "Back to rod 1. The move still counts."
  play(tab, ["Dip in white", "Dip in blue"])
  expect tab.is_visible("You made it in 4 moves. To beat the count, take fewer than 4.")
  tab.press("ctrl+z")
  expect tab.is_visible("Matched")
}

test "a long flower with the wrong heart isn't a match, and is one once that's put right" {
  tab = open_page()
  open_flower(tab, "Cherry blossom")
  play(tab, ["Pinch to 6 points", "Dip in white", "Dip in pink"])
  play(tab, ["Bundle 5 copies", "Around rod 3", "Dip in aqua"])
  expect status(tab) == "Dipped in aqua. This can't become the target now, so undo or take a hint."
  expect tab.stored(:local, "scores") is none and tab.stored(:local, "tray") is none
  play(tab, ["Undo", "Undo", "Bundle 5 copies", "Around rod 2", "Dip in aqua"])
  expect tab.is_visible("You made it in 7 moves. To beat the count, take fewer than 7.")
  expect tab.stored(:local, "scores") is not none and tab.stored(:local, "tray") is not none
}

test "Start over clears the count" {
  tab = open_page()
  play(tab, ["Dip in blue", "Start over"])
  expect in_hand(tab) == "Your rod: red rod" and counts(tab) == ["0", "4"]
}

test "a bundle waits for one of the earlier rods, and is one move" {
  tab = open_page()
  open_flower(tab, "Daisy")
  expect tab.is_disabled("Bundle 8 copies")
  play(tab, ["Dip in white", "Dip in pink", "Bundle 6 copies", "Bundle 8 copies"])
  expect status(tab) == "Pick an earlier rod for the 8 copies to go around."
  expect tab.texts(css("#rack button")) == ["1", "2"]
  tab.click("Around rod 2")
  expect in_hand(tab)
    == "Your rod: yellow rod, coated white, coated pink, 8 of these around (yellow rod, coated white)"
  expect counts(tab) == ["3", "5"] and status(tab).starts_with("Bundled 8 copies around rod 2.")
}

test "a bundle that's given up costs nothing" {
  tab = open_page()
  open_flower(tab, "Daisy")
  play(tab, ["Dip in white", "Bundle 8 copies"])
  match each("escape", "Cancel", "Bundle 8 copies") {
    "escape" => tab.press("escape")
    button => tab.click(button)
  }

  expect tab.count(css("#rack button")) == 0 and counts(tab) == ["1", "5"]
  expect in_hand(tab) == "Your rod: yellow rod, coated white"
}

test "a double click on Cancel only cancels the bundle" {
  tab = open_page()
  flower = each("Daisy", "Free bench")
  open_flower(tab, flower)
  play(tab, ["Dip in white", "Bundle 8 copies"])
  if each(false, true) { tab.double_click("Cancel") } else { click_twice(tab, "Cancel") }
  expect tab.count(css("#rack.choosing")) == 0
  expect in_hand(tab) == "Your rod: yellow rod, coated white"
  expect flower != "Daisy" or counts(tab) == ["1", "5"]
  click_after(tab, 1s)
  expect in_hand(tab) == "Your rod: yellow rod"
}

test "both halves of a double click on Undo count" {
  tab = open_page()
  open_flower(tab, "Free bench")
  play(tab, ["Dip in red", "Pinch to 6 points", "Dip in white", "Bundle 6 copies", "Around rod 2"])
  if each(false, true) { tab.double_click("Undo") } else { click_twice(tab, "Undo") }
  expect in_hand(tab) == "Your rod: yellow rod, coated red, pinched to 6 points"
}

test "a click counts again after half a second, and a key counts at once" {
  tab = open_page()
  open_flower(tab, "Daisy")
  play(tab, ["Dip in white", "Dip in pink", "Dip in green", "Bundle 8 copies"])
  click_twice(tab, "Cancel", apart: 499ms)
  expect rack(tab) == (4, "4")
  tab.press("enter")
  expect rack(tab) == (3, "3")
  play(tab, ["Bundle 8 copies"])
  click_twice(tab, "Cancel", apart: 500ms)
  expect rack(tab) == (2, "2")
}

test "a double click that begins on a cooling tool doesn't press the result" {
  tab = open_page()
  tab.set_frame_rate(20)
  tab.resize(390, 800)
  play(tab, ["Dip in white", "Dip in blue"])
  place = tab.bounding_box(css("aside .ghost"))
  play(tab, ["Make it again", "Dip in white"])
  tab.click("Dip in blue")
  tab.point_at(css("html"), place.x + 20.0, place.y + 10.0)
  click_after(tab, 700ms)
  expect not tab.is_visible("Flawless")
  click_after(tab, 400ms)
  expect tab.is_visible("Flawless")
  click_after(tab, 1s)
  expect counts(tab) == ["0", "4"]
}

test "another move ends the wait for a heart" {
  tab = open_page()
  open_flower(tab, "Daisy")
  play(tab, ["Dip in white", "Bundle 8 copies", "Dip in green"])
  expect tab.count(css("#rack button")) == 0 and status(tab) == "Dipped in green."
}

test "the tools stop at the fourteenth step, and Undo frees them" {
  tab = open_page()
  for _ in 0..7 { play(tab, ["Dip in blue", "Dip in white"]) }
  expect status(tab) == "The rod is drawn as fine as it will go." and tab.is_disabled("Dip in red")
  tab.click("Undo")
  expect tab.is_enabled("Dip in red")
}

test "the result waits for the glass to cool, unless motion is reduced" {
  tab = open_page()
  is_reduced = each(false, true)
  tab.set_reduced_motion(is_reduced)
  tab.click("Dip in white")
  tab.click("Dip in blue")
  expect status(tab) == "It's a match!" and tab.is_visible("Flawless") == is_reduced
}

test "a double click on the winning move is one move" {
  tab = open_page()
  tab.click("Dip in white")
  tab.double_click("Dip in blue")
  play(tab, [])
  expect tab.is_visible("Flawless") and counts(tab) == ["2", "4"]
}

const to_a_tray: List<Text> = [
  "Dip in white", "Dip in blue", "Next flower", "Dip in white", "Dip in violet",
  "Pinch to 5 points", "Paperweight",
]

type Scene = bundle | cleared | result | book | tray | copier

fn set_scene(tab: BrowserTab, scene: Scene) {
  match scene {
    :bundle => {
      open_flower(tab, "Marguerite")
      play(tab, ["Dip in red", "Dip in white", "Bundle 8 copies"])
    }
    :cleared => {
      open_flower(tab, "Free bench")
      play(tab, ["Dip in red", "Dip in white", "Start over"])
    }
    :result => play(tab, ["Dip in white", "Dip in blue"])
    :book => play(tab, ["Dip in white", "Pattern book"])
    :tray => for button in to_a_tray { tab.click(button) }
    :copier => {
      set_scene(tab, :tray)
      play(tab, ["Copy in another color", "Copy Bullseye", "Change red", "To green"])
    }
  }
}

fn on_show(tab: BrowserTab) -> List<Text> {
  buttons_on(tab) + tab.texts(css("h2, .counts dd, [role=status]"))
}

// One tab gets a double click. The other gets one click, and a second only if the same button is
// then in the same place, and says that it does the same thing.
fn compare_a_double_click(hasty: BrowserTab, careful: BrowserTab, label: Str) {
  name = name_in(label)
  careful.hover(name)
  box = careful.bounding_box(name)
  (x, y) = (box.x + box.width / 2.0, box.y + box.height / 2.0)
  brings_back = name == "Undo" and status(careful).contains("brings back")
  click_after(careful, 1s)
  if buttons_on(careful).has(label) and not brings_back {
    now = careful.bounding_box(name)
    if 0.0 < x - now.x < now.width and 0.0 < y - now.y < now.height { click_after(careful, 1s) }
  }

  click_twice(hasty, name)
  expect (label, on_show(hasty)) == (label, on_show(careful))
  expect (label, all_that_is_saved(hasty)) == (label, all_that_is_saved(careful))
}

test "on every screen, a second click counts exactly when it was on offer at the first" {
  set_time_limit(8m)
  scene = each(Scene.all)
  tabs = ["hasty", "careful"].map(browser => {
    tab = open_still(browser: browser)
    set_scene(tab, scene)
    tab
  })

  var walk = Walk(Int(scene))
  for _ in 0..12 {
    label = walk.choose(buttons_on(tabs[0]).filter(button => not button.starts_with("Zoom")))
    compare_a_double_click(tabs[0], tabs[1], label)
  }
}

test "a hint costs one move, and leads back from a slip to the next right move" {
  tab = open_page()
  open_flower(tab, "Daisy")
  play(tab, ["Dip in white", "Dip in pink", "Dip in green"])
  expect status(tab) == "Dipped in green. This can't become the target now, so undo or take a hint."
  tab.double_click("Hint")
  expect status(tab) == "Hint: undo back to rod 2, the last one that was right."
  expect tab.texts(css(".hinted")) == ["Undo"] and counts(tab) == ["4", "5"]
  play(tab, ["Undo", "Undo"])
  expect status(tab) == "Hint: bundle 8 copies around rod 1." and tab.texts(css(".hinted")) == ["8"]
  tab.click("Bundle 8 copies")
  expect tab.texts(css("#rack .hinted")) == ["1"]
  expect tab.count(css(".counts .over")) == 0
  play(tab, ["Around rod 1"])
  expect tab.count(css(".counts .over")) == 1
  expect tab.count(css(".hinted")) == 0 and counts(tab) == ["5", "5"]
  tab.click("Hint")
  expect status(tab) == "Hint: dip it in green." and tab.texts(css(".hinted")) == ["Green"]
}

test "a hint names the mold" {
  tab = open_page()
  open_flower(tab, "Cherry blossom")
  tab.click("Hint")
  expect status(tab) == "Hint: pinch it to 6 points." and tab.texts(css(".hinted")) == ["6"]
  tab.click(css(".hinted"))
  expect status(tab) == "Pinched to 6 points."
}

test "a newcomer is shown the three moves, beside the first flower only" {
  tab = open_page()
  expect tab.texts(css("aside li")) == ["Dip", "Pinch", "Bundle", "Repeat"]
  open_flower(tab, "Daisy")
  expect tab.count(css("aside li")) == 0
}

test "a bundle can be made with the keyboard alone" {
  tab = open_page()
  open_flower(tab, "Daisy")
  tab.press_in("Dip in white", "enter")
  tab.press_in("Bundle 8 copies", "enter")
  for key in ["tab", "enter"] { tab.press(key) }
  expect in_hand(tab) == "Your rod: yellow rod, coated white, 8 of these around (yellow rod)"
}

test "a zoom button keeps the focus when it has gone as far as it can" {
  tab = open_page()
  for button in ["Zoom in", "Zoom out"] {
    tab.focus(button)
    for _ in 0..3 { tab.press("enter") }
    wait(1s)
    expect tab.is_visible(button) and tab.is_focused(button)
  }
}

test "every screen fits a small phone, and a flower opens at the top" {
  tab = open_page()
  tab.resize(340, 640)
  for flower in ["Free bench", "Millefiori"] {
    open_flower(tab, flower)
    expect tab.bounding_box(css("h1")).y >= 0.0
    expect not tab.overflows_horizontally(css("html"))
  }

  open_flower(tab, "Bullseye")
  play(tab, ["Dip in white", "Dip in blue"])
  for screen in ["Bench", "Pattern book", "Paperweight"] {
    tab.click(screen)
    expect not tab.overflows_horizontally(css("html"))
  }
}

test "pressing things at random never breaks the page" {
  set_time_limit(120s)
  tab = open_at(each("Hydrangea", "Dahlia", "Free bench"))
  tab.run_random_steps(40)
}
