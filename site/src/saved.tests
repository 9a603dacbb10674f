import test_tabs
import ./helpers { counts, in_hand, open_flower, open_still, play, status }

with test_tabs

test "a flower of one's own outlasts the tab that it was begun in" {
  tab = open_still()
  open_flower(tab, "Free bench")
  play(tab, ["Start from green", "Dip in pink", "Bundle 5 copies", "Around rod 1"])
  tab.close()
  later = open_still()
  open_flower(later, "Free bench")
  expect in_hand(later) == "Your rod: green rod, coated pink, 5 of these around (green rod)"
}

test "an attempt outlasts a reload, with its count and the hint that was paid for" {
  tab = open_still()
  play(tab, ["Dip in white", "Dip in red", "Undo", "Hint"])
  tab.reload()
  expect in_hand(tab) == "Your rod: red rod, coated white" and counts(tab) == ["3", "4"]
  expect status(tab) == "Hint: dip it in blue."
}
