import test_tabs { BrowserTab, css }
import ../helpers { open_flower, open_still, rack }
import ../rules/glass { Color }

with test_tabs

// Every plain rod, and 13 worked ones, which leaves the tools one move to make.
fn fill_the_rack(tab: BrowserTab) {
  for color in Color.all { tab.click("Take up a fresh {color.name} rod") }
  for step in 0..13 {
    tab.click(if step % 2 == 0 { "Dip in red" } else { "Dip in white" })
  }
}

// The control is on the screen, below the two slices and the line under them, which are all whole.
fn expect_in_view(tab: BrowserTab, control: Str) {
  box = tab.bounding_box(css(control))
  expect box.y + box.height <= 801.0
  for above in [".target canvas", "#in-hand", ".slices > [role=status]"] {
    shown = tab.bounding_box(css(above))
    expect 0.0 <= shown.y and shown.y + shown.height <= box.y and shown.height > 20.0
  }
}

test "on a phone the slices stay in view at every tool and Undo, even with a full rack" {
  set_time_limit(4m)
  tab = open_still()
  tab.resize(390, 800)
  open_flower(tab, each("Bouquet", "Free bench"))
  fill_the_rack(tab)
  tab.focus("Undo")
  expect_in_view(tab, ":focus")

  // This goes back up through the 18 tools, the 8 fresh rods and the rack.
  for _ in 0..18 + 8 + 21 {
    tab.press("shift+tab")
    expect_in_view(tab, ":focus")
  }

  expect tab.is_focused("Take up rod 1")
  tab.focus("Undo")
  tab.click("Bundle 12 copies")
  expect_in_view(tab, "#rack")
  tab.click("Around rod 1")
  expect rack(tab) == (22, "22") and not tab.overflows_horizontally(css("html"))
  tab.focus("Undo")
  expect_in_view(tab, ":focus")
}
