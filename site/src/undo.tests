// Undo and Start over, as the page does them.
import test_tabs { BrowserTab, css }
import ./helpers {
  counts, in_hand, open_at, open_flower, open_page, open_still, play, rack, status,
}

with test_tabs

test "Undo brings back the rod but not the move" {
  tab = open_page()
  expect tab.is_disabled("Undo")
  play(tab, ["Dip in blue", "Dip in white", "Undo"])
  expect in_hand(tab) == "Your rod: red rod, coated blue" and counts(tab) == ["2", "4"]
  tab.press("ctrl+z")
  expect status(tab) == "Back to rod 1. The move still counts."
  play(tab, ["Dip in white", "Dip in blue"])
  expect tab.is_visible("You made it in 4 moves. To beat the count, take fewer than 4.")
  tab.press("ctrl+z")
  expect tab.is_visible("Matched")
}

test "a rack outlasts a reload, and Undo goes back through it newest first" {
  tab = open_at("Columbine")
  play(tab, ["Dip in white", "Pinch to 5 points", "Take up rod 2", "Dip in violet"])
  tab.click("Take up a fresh blue rod")
  tab.reload()
  open_flower(tab, "Columbine")
  expect rack(tab) == (5, "5") and in_hand(tab) == "Your rod: blue rod"
  for (rods, held, remark) in [
    (4, "4", ""),
    (3, "2", " The move still counts."),
    (3, "3", ""),
    (2, "2", " The move still counts."),
  ] {
    tab.click("Undo")
    expect rack(tab) == (rods, held) and counts(tab) == ["3", "7"]
    expect status(tab) == "Back to rod {held}.{remark}"
  }
}

test "a dip melts into an older rod too, and the Undo after it only takes up the newest" {
  tab = open_at("Marguerite")
  play(tab, ["Dip in red", "Take up rod 1"])
  expect status(tab) == "Took up rod 1."
  tab.click("Dip in yellow")
  expect status(tab) == "More yellow on yellow is still one layer." and counts(tab) == ["2", "5"]
  tab.click("Undo")
  expect status(tab) == "Back to rod 2." and counts(tab) == ["2", "5"]
  expect in_hand(tab) == "Your rod: yellow rod, coated red"
}

test "Start over clears the count" {
  tab = open_page()
  play(tab, ["Dip in blue", "Start over"])
  expect in_hand(tab) == "Your rod: red rod" and counts(tab) == ["0", "4"]
}

const design =
  "Your rod: yellow rod, coated red, pinched to 5 points, 6 of these around (yellow rod)"

fn clear_a_design() -> BrowserTab {
  tab = open_at("Free bench")
  play(tab, ["Dip in red", "Pinch to 5 points", "Bundle 6 copies", "Around rod 1", "Start over"])
  tab
}

test "Undo brings back the rod that Start over cleared, with its own core and its whole rack" {
  tab = clear_a_design()
  expect status(tab) == "You have a plain yellow rod. Undo brings back the one that you cleared."
  tab.click("Start from green")
  tab.reload()
  open_flower(tab, "Free bench")
  expect status(tab) == "You have a plain green rod. Undo brings back the one that you cleared."
  tab.click("Undo")
  expect in_hand(tab) == design and tab.count(css("#rack li")) == 4
  expect status(tab) == "Back to rod 4."
  tab.click("Undo")
  expect in_hand(tab) == "Your rod: yellow rod, coated red, pinched to 5 points"
}

test "a cleared rod is gone after the next move, and at once at a flower" {
  tab = clear_a_design()
  play(tab, ["Dip in blue", "Undo"])
  expect in_hand(tab) == "Your rod: yellow rod" and tab.is_disabled("Undo")
  open_flower(tab, "Bullseye")
  play(tab, ["Dip in white", "Start over"])
  expect counts(tab) == ["0", "4"] and tab.is_disabled("Undo")
}

type Meanwhile = other_cores | other_screens | other_flower | reload | other_tab

test "nothing but a move at the free bench keeps Undo from bringing back a cleared rod" {
  set_time_limit(4m)
  tab = clear_a_design()
  for meanwhile in Meanwhile.all {
    match meanwhile {
      :other_cores => play(tab, ["Start from pink", "Start from yellow", "Start from aqua"])
      :other_screens => play(tab, ["Paperweight", "Pattern book", "Bench"])
      :other_flower => {
        open_flower(tab, "Daisy")
        play(tab, ["Dip in pink", "Hint", "Start over"])
      }
      :reload => tab.reload()
      :other_tab => {
        other = open_still()
        open_flower(other, "Free bench")
        other.click("Dip in blue")
      }
    }

    open_flower(tab, "Free bench")
    tab.press("ctrl+z")
    expect in_hand(tab) == design and tab.count(css("#rack li")) == 4
    tab.click("Start over")
  }
}

test "any move ends the chance to bring a rod back, and a second Start over doesn't renew it" {
  tab = clear_a_design()
  tab.click(each("Dip in yellow", "Pinch to 4 points"))
  if tab.is_enabled("Undo") { tab.click("Undo") }
  tab.click("Start over")
  tab.reload()
  open_flower(tab, "Free bench")
  expect status(tab) == "You have a plain yellow rod." and tab.is_disabled("Undo")
}
