import test_tabs { css, wait }
import ../helpers { crossings, glass_at, open_flower, open_page, play }

with test_tabs

test "coats are painted from the inside out, on the target and on the rod in hand" {
  tab = open_page()
  play(tab, ["Dip in blue", "Dip in white"])
  distances = [0.2, 0.55, 0.88, 1.08]
  expect distances.map(at => glass_at(tab, "#target", 270.0, at)) == ["red", "white", "blue", "air"]
  expect distances.map(at => glass_at(tab, "#in-hand", 270.0, at))
    == ["red", "blue", "white", "air"]
}

test "a pinch reaches every layer, and a later coat is round" {
  tab = open_page()
  open_flower(tab, "Periwinkle")
  play(tab, ["Dip in aqua", "Pinch to 6 points"])
  expect crossings(tab, "#target", 0.31, "yellow") == 5
  expect crossings(tab, "#in-hand", 0.38, "yellow") == 6
  expect crossings(tab, "#in-hand", 0.85, "air") == 6
  play(tab, ["Dip in violet"])
  expect crossings(tab, "#in-hand", 0.75, "violet") == 6
  expect glass_at(tab, "#in-hand", 30.0, 0.95) == "violet"
}

test "a bundle shows whole copies of the rod, around the chosen heart" {
  tab = open_page()
  open_flower(tab, "Daisy")
  play(tab, ["Dip in pink", "Dip in green", "Bundle 6 copies", "Around rod 2"])
  expect crossings(tab, "#target", 0.64, "yellow") == 8
  expect crossings(tab, "#in-hand", 0.67, "yellow") == 6

  // This goes up through the heart, and then through the top petal.
  expect [0.05, 0.24, 0.3, 0.39, 0.48, 0.67, 0.85, 0.95].map(
    at => glass_at(tab, "#in-hand", 0.0, at)
  ) == ["yellow", "pink", "pink", "green", "pink", "yellow", "pink", "green"]
}

test "each sample on the rack shows the rod as it was then" {
  tab = open_page()
  play(tab, ["Dip in blue", "Dip in white", "Undo", "Dip in red"])
  expect [1, 2, 3].map(at => glass_at(tab, "#rack li:nth-child({at}) canvas", 90.0, 0.86))
    == ["red", "blue", "red"]
}

test "a waiting bundle tries on the heart under the pointer, and goes back if it's canceled" {
  tab = open_page()
  open_flower(tab, "Daisy")
  play(tab, ["Dip in pink", "Dip in green", "Bundle 6 copies"])
  expect glass_at(tab, "#in-hand", 0.0, 0.22) == "air"
  tab.hover("Around rod 2")
  expect glass_at(tab, "#in-hand", 0.0, 0.22) == "pink"
  tab.hover("Around rod 1")
  expect glass_at(tab, "#in-hand", 0.0, 0.22) == "yellow"
  tab.press("ctrl+z")
  expect glass_at(tab, "#in-hand", 30.0, 0.9) == "green"
}

test "Undo in the middle of a move shows the earlier rod, cold" {
  tab = open_page()
  tab.click("Dip in white")
  tab.click("Dip in red")
  wait(300ms)
  tab.click("Undo")
  expect [0.4, 0.6].map(at => glass_at(tab, "#in-hand", 90.0, at)) == ["red", "white"]
}

test "a matched rod comes round to the target's angle" {
  tab = open_page()
  open_flower(tab, "Periwinkle")
  play(tab, ["Dip in white", "Dip in violet", "Pinch to 5 points"])
  expect glass_at(tab, "#target", 0.0, 0.9) == "air"
  for degrees in [0.0, 20.0, 40.0, 60.0] {
    expect glass_at(tab, "#in-hand", degrees, 0.9) == glass_at(tab, "#target", degrees, 0.9)
  }
}

test "two fingers enlarge the target, which is painted finer on the way" {
  tab = open_page()
  frame = css(".zoomable-frame")
  tab.finger_down(frame, 190.0, 200.0)
  tab.finger_down(frame, 230.0, 200.0, finger: 2)
  tab.finger_move(frame, 270.0, 200.0, finger: 2)
  expect tab.attribute(css("#target"), "width") == "1760"
  tab.finger_move(frame, 350.0, 200.0, finger: 2)
  expect tab.attribute(css("#target"), "width") == "2640"
  tab.finger_up()
  tab.finger_up(finger: 2)
  expect [0.2, 0.6, 0.88].map(at => glass_at(tab, "#target", 90.0, at)) == ["red", "white", "blue"]
}
