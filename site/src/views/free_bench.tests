import test_tabs { css, role }
import ../helpers { in_hand, open_at, open_flower, open_page, play, status }

with test_tabs

const keep = "Set it in the paperweight"

test "the free bench has every tool and any core, and nothing to count" {
  tab = open_page()
  open_flower(tab, "Free bench")
  expect tab.count(css(".tool")) == 18 and tab.count(css(".counts")) == 0
  play(tab, ["Start from green", "Pinch to 12 points"])
  expect in_hand(tab) == "Your rod: green rod, pinched to 12 points"
  expect tab.is_disabled("Start from red")
  tab.click("Undo")
  expect status(tab) == "Back to rod 1." and tab.is_enabled("Start from red")
}

test "a rod of one's own is kept once, and can be worked further" {
  tab = open_at("Free bench")
  expect tab.is_disabled(keep)
  tab.click("Dip in red")
  tab.double_click(keep)
  expect status(tab) == "Sliced, and set in your paperweight. There's plenty left to work further."
  expect tab.is_visible(role(:img, "A paperweight of 1 rod"))
  expect tab.is_disabled("It's with your finished rods")
  tab.click("Bundle 5 copies")
  expect tab.is_disabled(css(".keep button"))
  play(tab, ["Around rod 1", keep, "Paperweight"])
  expect tab.is_visible("My flower 1") and tab.is_visible("My flower 2")
  tab.click("Pattern book")
  expect tab.is_visible("0 of 24 matched · 0 of 72 stars")
}

test "the most intricate rod that can be made is still painted" {
  set_time_limit(120s)
  tab = open_at("Free bench")
  tab.click("Dip in red")
  for heart in 1..=13 {
    tab.click("Bundle 12 copies")
    tab.click("Around rod {heart}")
  }

  tab.click(keep)
  expect tab.count(css("#rack li")) == 15 and tab.is_disabled("Dip in red")
  expect tab.is_visible(role(:img, "A paperweight of 1 rod"))
}
