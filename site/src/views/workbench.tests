import test_tabs { BrowserTab, css }
import ../helpers { buttons_on, name_in, open_at, open_flower, open_still, rack }
import ../rules/glass { Color }

with test_tabs

// Every plain rod, and 13 worked ones, which leaves the tools one move to make.
fn fill_the_rack(tab: BrowserTab) {
  for color in Color.all { tab.click("Take up a fresh {color.name} rod") }
  for step in 0..13 {
    tab.click(if step % 2 == 0 { "Dip in red" } else { "Dip in white" })
  }
}

// Both slices are whole, and at least 120 pixels wide.
fn expect_slices_in_view(tab: BrowserTab, width: Int, height: Int) {
  for slice in [".target canvas", "#in-hand"] {
    box = tab.bounding_box(css(slice))
    expect 0.0 <= box.y and box.y + box.height <= F64(height)
    expect 0.0 <= box.x and box.x + box.width <= F64(width) and box.width >= 120.0
  }
}

// The control is on the screen, below the two slices and the line under them, which are all whole.
fn expect_in_view(tab: BrowserTab, control: Str, width: Int, height: Int) {
  expect_slices_in_view(tab, width, height)
  box = tab.bounding_box(css(control))
  expect box.y + box.height <= F64(height) + 1.0
  for above in [".target canvas", "#in-hand", ".slices > [role=status]"] {
    shown = tab.bounding_box(css(above))
    expect 0.0 <= shown.y and shown.y + shown.height <= box.y and shown.height > 20.0
  }
}

test "on a phone the slices stay in view at every tool and Undo, even with a full rack" {
  set_time_limit(4m)
  (width, height) = each((390, 800), (320, 480))
  tab = open_still()
  tab.resize(width, height)
  open_flower(tab, each("Bouquet", "Free bench"))
  fill_the_rack(tab)
  tab.focus("Undo")
  expect_in_view(tab, ":focus", width, height)

  // This goes back up through the 18 tools, the 8 fresh rods and the rack.
  for _ in 0..18 + 8 + 21 {
    tab.press("shift+tab")
    expect_in_view(tab, ":focus", width, height)
  }

  expect tab.is_focused("Take up rod 1")
  tab.focus("Undo")
  tab.click("Bundle 12 copies")
  expect_in_view(tab, "#rack", width, height)
  tab.click("Around rod 1")
  expect rack(tab) == (22, "22") and not tab.overflows_horizontally(css("html"))
  tab.focus("Undo")
  expect_in_view(tab, ":focus", width, height)
}

test "on a short phone the slices stay in view at each fresh rod, each tool and Hint" {
  set_time_limit(4m)
  (width, height) = each((375, 553), (360, 560), (320, 480))
  tab = open_still()
  tab.resize(width, height)
  open_flower(tab, "Bouquet")
  tab.click("Dip in red")
  for name in buttons_on(tab).map(name_in) {
    if not ["Take up a", "Dip", "Pinch", "Bundle", "Hint"].any(kind => name.starts_with(kind)) {
      continue
    }

    tab.focus(name)
    expect_in_view(tab, ":focus", width, height)
  }

  tab.click("Hint")
  expect tab.is_disabled("Hint")
  expect_slices_in_view(tab, width, height)
}

// These are the corners of the range of upright phones, and each side of where the styles change.
const phones = [(320, 480), (360, 480), (479, 480), (320, 599), (598, 599), (320, 600), (599, 600)]

test "on any upright phone the slices stay whole, and whatever has the focus shows below them" {
  set_time_limit(8m)
  tab = open_at(each("Bouquet", "Free bench"))
  fill_the_rack(tab)
  for (width, height) in phones {
    tab.resize(width, height)

    // This makes a rod again, which gives the line under the slices one of its longest remarks.
    for button in ["Take up rod 9", "Dip in white"] { tab.press_in(button, "enter") }
    for distance in [5000.0, -5000.0] {
      tab.scroll_by(css("#in-hand"), 0.0, distance)
      expect_slices_in_view(tab, width, height)
    }

    rows = ["Take up rod 1", "Take up rod 21", "Take up a fresh red rod", "Dip in red"]
    stops = rows[..] + ["Pinch to 5 points", "Bundle 5 copies", "Undo"]
    for button in stops + stops.reversed() {
      tab.focus(button)
      expect_in_view(tab, ":focus", width, height)
    }

    tab.press_in("Bundle 5 copies", "enter")
    expect_in_view(tab, "#rack", width, height)
    tab.press("escape")
    expect not tab.overflows_horizontally(css("html"))
  }
}

test "the longest heading leaves both slices whole on the shortest phones" {
  set_time_limit(2m)
  tab = open_at(book.levels.max_by(level => level.note.size)?.name else "")
  for (width, height) in phones {
    tab.resize(width, height)
    expect_slices_in_view(tab, width, height)
  }
}
