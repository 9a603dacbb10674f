// Taking up another rod on the page, at the free bench and at the flowers that offer it.
import test_tabs { css, role }
import ./helpers { counts, glass_at, in_hand, open_at, open_flower, open_still, play, rack, status }

with test_tabs

test "a heart is made apart, kept without the spares, and still there after Start over" {
  set_time_limit(2m)
  small = "white rod, 6 of these around (yellow rod)"
  tab = open_at("Free bench")
  play(tab, ["Start from yellow", "Take up a fresh white rod", "Bundle 6 copies", "Around rod 1"])
  play(tab, ["Take up rod 2", "Bundle 8 copies", "Around rod 3"])
  expect in_hand(tab) == "Your rod: white rod, 8 of these around ({small})"
  play(tab, ["Take up rod 3", "Set it in the paperweight"])
  tab.reload()
  tab.click("Paperweight")
  expect tab.count(css(".tray button")) == 1
  expect tab.stored(:local, "tray")
    == `{"canes":[{"name":"My flower 1","core":"yellow",`
      + `"moves":[{"fresh":"white"},{"bundle":[6,0]}],"is_set":true}]}`
  expect [0.0, 0.67].map(at => glass_at(tab, ".tray canvas", 0.0, at)) == ["yellow", "white"]

  open_flower(tab, "Free bench")
  play(tab, ["Start over", "Take up a fresh blue rod"])
  expect status(tab) == "You have a plain blue rod. Undo brings back the one that you cleared."
  tab.click("Undo")
  expect rack(tab) == (4, "3") and in_hand(tab) == "Your rod: {small}"
}

test "a plain rod in hand can't be kept, and Start over clears fresh rods too" {
  tab = open_at("Free bench")
  play(tab, ["Take up a fresh red rod"])
  expect tab.is_disabled("Start from green")
  play(tab, ["Start over", "Start from green", "Dip in red", "Take up a fresh blue rod"])
  expect status(tab) == "Took up a fresh blue rod, as rod 3."
  expect tab.is_disabled("Set it in the paperweight")
  tab.click("Take up a fresh green rod")
  expect status(tab) == "Took up rod 1, which is plain green." and rack(tab) == (3, "1")
}

test "while a bundle waits, every rod but the one in hand is a heart, and none can be taken up" {
  tab = open_at("Free bench")
  play(tab, ["Dip in red", "Take up a fresh white rod", "Take up rod 1", "Bundle 6 copies"])
  expect status(tab) == "Pick another rod for the 6 copies to go around."
  expect tab.texts(css("#rack button")) == ["2", "3"] and not tab.is_visible("Take up rod 2")
  expect tab.is_disabled("Take up a fresh blue rod")
  tab.double_click("Around rod 3")
  expect in_hand(tab) == "Your rod: yellow rod, 6 of these around (white rod)"
  expect rack(tab) == (4, "4") and tab.is_visible("Take up rod 2")
}

test "rods can be taken up with the keyboard alone, and the focus stays on them" {
  tab = open_at("Free bench")
  tab.press_in("Dip in red", "enter")
  tab.press_in("Take up rod 2", "shift+tab")
  tab.press("space")
  expect rack(tab) == (2, "1") and tab.is_focused("Take up rod 1")
  for key in ["tab", "tab", "enter"] { tab.press(key) }
  expect in_hand(tab) == "Your rod: white rod"
  expect tab.is_focused(role(:button, "Take up a fresh white rod"))
}

test "Marguerite's petals are made apart from its heart, in any order, and it's kept once" {
  set_time_limit(2m)
  tab = open_still()
  tab.click("Pattern book")
  expect tab.is_visible("0 of 24 matched · 0 of 72 stars")
  open_flower(tab, "Marguerite")
  expect tab.texts(css(".tool")) == ["White", "Yellow", "Red", "Green", "6", "8"]
  play(tab, ["Dip in red", "Take up a fresh white rod"])
  expect rack(tab) == (3, "3") and counts(tab) == ["1", "5"]
  play(tab, ["Bundle 8 copies", "Around rod 2", "Dip in green"])
  expect tab.is_visible("You made it in 3 moves. It can't be done in fewer.")
  expect tab.is_visible(role(:img, "3 of 3 stars"))
  expect tab.count(css("#rack button")) == 0 and tab.is_disabled("Take up a fresh red rod")
  tab.click("Next flower")
  expect tab.texts(css("h2")) == ["Columbine"]

  open_flower(tab, "Marguerite")
  play(tab, ["Take up a fresh white rod", "Take up rod 1", "Dip in green", "Take up rod 1"])
  play(tab, ["Dip in red", "Take up rod 2", "Bundle 8 copies", "Around rod 4", "Dip in green"])
  expect tab.is_visible("You made it in 4 moves. It can be done in 3.")
  expect tab.is_visible(role(:img, "2 of 3 stars"))
  tab.click("Pattern book")
  expect tab.is_visible("Best 3 · 5 to beat")
  tab.click("Paperweight")
  expect tab.count(css(".tray button")) == 1
}

test "making Columbine's shared part again costs a move, and taking it up doesn't" {
  set_time_limit(2m)
  rest = ["Dip in violet", "Bundle 5 copies", "Around rod 3", "Dip in green"]
  tab = open_at("Columbine")
  expect tab.texts(css(".tool")) == ["White", "Violet", "Blue", "Green", "5", "6", "5", "6"]
  play(tab, ["Dip in white", "Pinch to 5 points", "Take up rod 1", "Dip in white"])
  expect counts(tab) == ["3", "7"] and rack(tab) == (3, "2")
  expect status(tab) == "Dipped in white. That's rod 2 again."
  play(tab, rest)
  expect counts(tab) == ["6", "7"] and tab.is_visible(role(:img, "2 of 3 stars"))
  play(tab, ["Make it again", "Dip in white", "Pinch to 5 points", "Take up rod 2"])
  play(tab, rest)
  expect counts(tab) == ["5", "7"] and tab.is_visible(role(:img, "3 of 3 stars"))
}
