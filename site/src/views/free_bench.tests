import test_tabs { BrowserTab, css, role }
import ../helpers { counts, in_hand, open_at, open_flower, open_page, open_still, play, status }

with test_tabs

const keep = "Set it in the paperweight"

test "the free bench has every tool and any core, and nothing to count" {
  tab = open_page()
  open_flower(tab, "Free bench")
  expect tab.count(css(".tool")) == 18 and tab.count(css(".counts")) == 0
  play(tab, ["Start from green", "Pinch to 12 points"])
  expect in_hand(tab) == "Your rod: green rod, pinched to 12 points"
  expect tab.is_disabled("Start from red")
  tab.click("Undo")
  expect status(tab) == "Back to rod 1." and tab.is_enabled("Start from red")
}

test "a rod of one's own is kept once, and can be worked further" {
  tab = open_at("Free bench")
  expect tab.is_disabled(keep)
  tab.click("Dip in red")
  tab.double_click(keep)
  expect tab.is_visible(role(:img, "A paperweight of 1 rod"))
  expect tab.is_disabled("It's with your finished rods")
  tab.click("Bundle 5 copies")
  expect tab.is_disabled(css(".keep button"))
  play(tab, ["Around rod 1", keep, "Paperweight"])
  expect tab.is_visible("My flower 1") and tab.is_visible("My flower 2")
  tab.click("Pattern book")
  expect tab.is_visible("0 of 24 matched · 0 of 72 stars")
}

test "the most intricate rod that can be made is still painted" {
  set_time_limit(120s)
  tab = open_at("Free bench")
  tab.click("Dip in red")
  for heart in 1..=13 {
    tab.click("Bundle 12 copies")
    tab.click("Around rod {heart}")
  }

  tab.click(keep)
  expect tab.count(css("#rack li")) == 15 and tab.is_disabled("Dip in red")
  expect tab.is_visible(role(:img, "A paperweight of 1 rod"))
}

const design =
  "Your rod: yellow rod, coated red, pinched to 5 points, 6 of these around (yellow rod)"

fn clear_a_design() -> BrowserTab {
  tab = open_at("Free bench")
  play(tab, ["Dip in red", "Pinch to 5 points", "Bundle 6 copies", "Around rod 1", "Start over"])
  tab
}

test "Undo brings back the rod that Start over cleared, with its own core and its whole rack" {
  tab = clear_a_design()
  expect status(tab) == "You have a plain yellow rod. Undo brings back the one that you cleared."
  tab.click("Start from green")
  tab.reload()
  open_flower(tab, "Free bench")
  expect status(tab) == "You have a plain green rod. Undo brings back the one that you cleared."
  tab.click("Undo")
  expect in_hand(tab) == design and tab.count(css("#rack li")) == 4
  expect status(tab) == "Back to rod 4."
  tab.click("Undo")
  expect in_hand(tab) == "Your rod: yellow rod, coated red, pinched to 5 points"
}

test "a cleared rod is gone after the next move, and at once at a flower" {
  tab = clear_a_design()
  play(tab, ["Dip in blue", "Undo"])
  expect in_hand(tab) == "Your rod: yellow rod" and tab.is_disabled("Undo")
  open_flower(tab, "Bullseye")
  play(tab, ["Dip in white", "Start over"])
  expect counts(tab) == ["0", "4"] and tab.is_disabled("Undo")
}

type Meanwhile = other_cores | other_screens | other_flower | reload | other_tab

test "nothing but a move at the free bench keeps Undo from bringing back a cleared rod" {
  set_time_limit(4m)
  tab = clear_a_design()
  for meanwhile in Meanwhile.all {
    match meanwhile {
      :other_cores => play(tab, ["Start from pink", "Start from yellow", "Start from aqua"])
      :other_screens => play(tab, ["Paperweight", "Pattern book", "Bench"])
      :other_flower => {
        open_flower(tab, "Daisy")
        play(tab, ["Dip in pink", "Hint", "Start over"])
      }
      :reload => tab.reload()
      :other_tab => {
        other = open_still()
        open_flower(other, "Free bench")
        other.click("Dip in blue")
      }
    }

    open_flower(tab, "Free bench")
    tab.press("ctrl+z")
    expect in_hand(tab) == design and tab.count(css("#rack li")) == 4
    tab.click("Start over")
  }
}

test "any move ends the chance to bring a rod back, and a second Start over doesn't renew it" {
  tab = clear_a_design()
  tab.click(each("Dip in yellow", "Pinch to 4 points"))
  if tab.is_enabled("Undo") { tab.click("Undo") }
  tab.click("Start over")
  tab.reload()
  open_flower(tab, "Free bench")
  expect status(tab) == "You have a plain yellow rod." and tab.is_disabled("Undo")
}
