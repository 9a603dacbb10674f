import test_tabs { BrowserTab, css, role }
import ../helpers { glass_at, in_hand, open_flower, open_still, play, rack, status }

with test_tabs

const keep = "Set it in the paperweight"

fn open_free_bench() -> BrowserTab {
  tab = open_still()
  open_flower(tab, "Free bench")
  tab
}

test "a heart is made apart, kept without the spares, and still there after Start over" {
  set_time_limit(2m)
  small = "white rod, 6 of these around (yellow rod)"
  tab = open_free_bench()
  play(tab, ["Start from yellow", "Take up a fresh white rod", "Bundle 6 copies", "Around rod 1"])
  play(tab, ["Take up rod 2", "Bundle 8 copies", "Around rod 3"])
  expect in_hand(tab) == "Your rod: white rod, 8 of these around ({small})"
  play(tab, ["Take up rod 3", keep])
  tab.reload()
  tab.click("Paperweight")
  expect tab.count(css(".tray button")) == 1
  expect tab.stored(:local, "tray")
    == `{"canes":[{"name":"My flower 1","core":"yellow",`
      + `"moves":[{"fresh":"white"},{"bundle":[6,0]}],"is_set":true}]}`
  expect [0.0, 0.67].map(at => glass_at(tab, ".tray canvas", 0.0, at)) == ["yellow", "white"]

  open_flower(tab, "Free bench")
  play(tab, ["Start over", "Take up a fresh blue rod"])
  expect status(tab) == "You have a plain blue rod. Undo brings back the one that you cleared."
  tab.click("Undo")
  expect rack(tab) == (4, "3") and in_hand(tab) == "Your rod: {small}"
}

test "a plain rod in hand can't be kept, and Start over clears fresh rods too" {
  tab = open_free_bench()
  play(tab, ["Take up a fresh red rod"])
  expect tab.is_disabled("Start from green")
  play(tab, ["Start over", "Start from green", "Dip in red", "Take up a fresh blue rod"])
  expect status(tab) == "Took up a fresh blue rod, as rod 3." and tab.is_disabled(keep)
  tab.click("Take up a fresh green rod")
  expect status(tab) == "Took up rod 1, which is plain green." and rack(tab) == (3, "1")
}

test "while a bundle waits, every rod but the one in hand is a heart, and none can be taken up" {
  tab = open_free_bench()
  play(tab, ["Dip in red", "Take up a fresh white rod", "Take up rod 1", "Bundle 6 copies"])
  expect status(tab) == "Pick another rod for the 6 copies to go around."
  expect tab.texts(css("#rack button")) == ["2", "3"] and not tab.is_visible("Take up rod 2")
  expect tab.is_disabled("Take up a fresh blue rod")
  tab.double_click("Around rod 3")
  expect in_hand(tab) == "Your rod: yellow rod, 6 of these around (white rod)"
  expect rack(tab) == (4, "4") and tab.is_visible("Take up rod 2")
}

test "rods can be taken up with the keyboard alone, and the focus stays on them" {
  tab = open_free_bench()
  tab.press_in("Dip in red", "enter")
  tab.press_in("Take up rod 2", "shift+tab")
  tab.press("space")
  expect rack(tab) == (2, "1") and tab.is_focused("Take up rod 1")
  for key in ["tab", "tab", "enter"] { tab.press(key) }
  expect in_hand(tab) == "Your rod: white rod"
  expect tab.is_focused(role(:button, "Take up a fresh white rod"))
}
