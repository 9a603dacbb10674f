// Making a flower on the page, from the first move to the result.
import test_tabs { css, role, wait }
import ./helpers { counts, in_hand, open_at, open_flower, open_page, play, status }

with test_tabs

test "the first flower offers only its own tools, and can be made flawlessly" {
  tab = open_page()
  expect tab.texts(css(".tool")) == ["White", "Red", "Blue"]
  expect counts(tab) == ["0", "4"] and status(tab) == "You have a plain red rod."
  play(tab, ["Dip in white", "Dip in blue"])
  expect tab.is_visible("Flawless") and tab.is_visible(role(:img, "3 of 3 stars"))
  expect tab.is_visible("You made it in 2 moves. It can't be done in fewer.")
  tab.click("Next flower")
  expect tab.texts(css("h2")) == ["Periwinkle"] and counts(tab) == ["0", "5"]
}

test "a color that's dipped twice is one layer, and two moves" {
  tab = open_page()
  play(tab, ["Dip in white", "Dip in white"])
  expect status(tab) == "More white on white is still one layer."
  expect tab.texts(css("#rack li")) == ["1", "2"]
  play(tab, ["Dip in blue"])
  expect tab.is_visible("You beat the count") and tab.is_visible(role(:img, "2 of 3 stars"))
  expect tab.is_visible("You made it in 3 moves. It can be done in 2.")
}

test "a long flower with the wrong heart isn't a match, and is one once that's put right" {
  tab = open_page()
  open_flower(tab, "Cherry blossom")
  play(tab, ["Pinch to 6 points", "Dip in white", "Dip in pink"])
  play(tab, ["Bundle 5 copies", "Around rod 3", "Dip in aqua"])
  expect status(tab) == "Dipped in aqua. This can't become the target now, so undo or take a hint."
  expect tab.stored(:local, "scores") is none and tab.stored(:local, "tray") is none
  play(tab, ["Undo", "Undo", "Bundle 5 copies", "Around rod 2", "Dip in aqua"])
  expect tab.is_visible("You made it in 7 moves. To beat the count, take fewer than 7.")
  expect tab.stored(:local, "scores") is not none and tab.stored(:local, "tray") is not none
}

test "a bundle waits for one of the earlier rods, and is one move" {
  tab = open_page()
  open_flower(tab, "Daisy")
  expect tab.is_disabled("Bundle 8 copies")
  play(tab, ["Dip in white", "Dip in pink", "Bundle 6 copies", "Bundle 8 copies"])
  expect status(tab) == "Pick an earlier rod for the 8 copies to go around."
  expect tab.texts(css("#rack button")) == ["1", "2"]
  tab.click("Around rod 2")
  expect in_hand(tab)
    == "Your rod: yellow rod, coated white, coated pink, 8 of these around (yellow rod, coated white)"
  expect counts(tab) == ["3", "5"] and status(tab).starts_with("Bundled 8 copies around rod 2.")
}

test "a bundle that's given up costs nothing" {
  tab = open_page()
  open_flower(tab, "Daisy")
  play(tab, ["Dip in white", "Bundle 8 copies"])
  match each("escape", "Cancel", "Bundle 8 copies") {
    "escape" => tab.press("escape")
    button => tab.click(button)
  }

  expect tab.count(css("#rack button")) == 0 and counts(tab) == ["1", "5"]
  expect in_hand(tab) == "Your rod: yellow rod, coated white"
}

test "another move ends the wait for a heart" {
  tab = open_page()
  open_flower(tab, "Daisy")
  play(tab, ["Dip in white", "Bundle 8 copies", "Dip in green"])
  expect tab.count(css("#rack button")) == 0 and status(tab) == "Dipped in green."
}

test "the tools stop at the fourteenth step, and Undo frees them" {
  tab = open_page()
  for _ in 0..7 { play(tab, ["Dip in blue", "Dip in white"]) }
  expect status(tab) == "The rod is drawn as fine as it will go." and tab.is_disabled("Dip in red")
  tab.click("Undo")
  expect tab.is_enabled("Dip in red")
}

test "the result waits for the glass to cool, unless motion is reduced" {
  tab = open_page()
  is_reduced = each(false, true)
  tab.set_reduced_motion(is_reduced)
  tab.click("Dip in white")
  tab.click("Dip in blue")
  expect status(tab) == "It's a match!" and tab.is_visible("Flawless") == is_reduced
}

test "a newcomer is shown the three moves, beside the first flower only" {
  tab = open_page()
  expect tab.texts(css("aside li")) == ["Dip", "Pinch", "Bundle", "Repeat"]
  open_flower(tab, "Daisy")
  expect tab.count(css("aside li")) == 0
}

test "a bundle can be made with the keyboard alone" {
  tab = open_page()
  open_flower(tab, "Daisy")
  tab.press_in("Dip in white", "enter")
  tab.press_in("Bundle 8 copies", "enter")
  for key in ["tab", "enter"] { tab.press(key) }
  expect in_hand(tab) == "Your rod: yellow rod, coated white, 8 of these around (yellow rod)"
}

test "a zoom button keeps the focus when it has gone as far as it can" {
  tab = open_page()
  for button in ["Zoom in", "Zoom out"] {
    tab.focus(button)
    for _ in 0..3 { tab.press("enter") }
    wait(1s)
    expect tab.is_visible(button) and tab.is_focused(button)
  }
}

test "every screen fits a small phone, and a flower opens at the top" {
  tab = open_page()
  tab.resize(340, 640)
  for flower in ["Free bench", "Millefiori"] {
    open_flower(tab, flower)
    expect tab.bounding_box(css("h1")).y >= 0.0
    expect not tab.overflows_horizontally(css("html"))
  }

  open_flower(tab, "Bullseye")
  play(tab, ["Dip in white", "Dip in blue"])
  for screen in ["Bench", "Pattern book", "Paperweight"] {
    tab.click(screen)
    expect not tab.overflows_horizontally(css("html"))
  }
}

test "pressing things at random never breaks the page" {
  set_time_limit(120s)
  tab = open_at(each("Hydrangea", "Dahlia", "Free bench"))
  tab.run_random_steps(40)
}
