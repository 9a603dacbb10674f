import test_tabs { css }
import ./helpers { click_after, counts, in_hand, open_flower, open_page, play }

with test_tabs

test "a mouse's second click is dropped 8 pixels from the first, and counts at 14" {
  (pixels, rod) = each((8.0, "yellow rod, coated white"), (14.0, "yellow rod"))
  tab = open_page()
  open_flower(tab, "Daisy")
  play(tab, ["Dip in white", "Bundle 8 copies"])
  box = tab.bounding_box("Cancel")
  (x, y) = (box.x + box.width / 2.0, box.y + box.height / 2.0)
  tab.point_at(css("html"), x, y)
  click_after(tab, 1s)
  tab.point_at(css("html"), x + pixels, y)
  click_after(tab, 150ms)
  expect tab.count(css("#rack.choosing")) == 0
  expect in_hand(tab) == "Your rod: {rod}" and counts(tab) == ["1", "5"]
}
