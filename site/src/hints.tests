// Hints, as the page gives them.
import test_tabs { css }
import ./helpers { counts, open_at, open_flower, open_page, play, rack, status }

with test_tabs

test "a hint costs one move, and leads back from a slip to the next right move" {
  tab = open_page()
  open_flower(tab, "Daisy")
  play(tab, ["Dip in white", "Dip in pink", "Dip in green"])
  expect status(tab) == "Dipped in green. This can't become the target now, so undo or take a hint."
  tab.double_click("Hint")
  expect status(tab) == "Hint: undo back to rod 2, the last one that was right."
  expect tab.texts(css(".hinted")) == ["Undo"] and counts(tab) == ["4", "5"]
  play(tab, ["Undo", "Undo"])
  expect status(tab) == "Hint: bundle 8 copies around rod 1." and tab.texts(css(".hinted")) == ["8"]
  tab.click("Bundle 8 copies")
  expect tab.texts(css("#rack .hinted")) == ["1"]
  expect tab.count(css(".counts .over")) == 0
  play(tab, ["Around rod 1"])
  expect tab.count(css(".counts .over")) == 1
  expect tab.count(css(".hinted")) == 0 and counts(tab) == ["5", "5"]
  tab.click("Hint")
  expect status(tab) == "Hint: dip it in green." and tab.texts(css(".hinted")) == ["Green"]
}

test "a hint names the mold" {
  tab = open_page()
  open_flower(tab, "Cherry blossom")
  tab.click("Hint")
  expect status(tab) == "Hint: pinch it to 6 points." and tab.texts(css(".hinted")) == ["6"]
  tab.click(css(".hinted"))
  expect status(tab) == "Pinched to 6 points."
}

test "a hint names each rod to take up, and goes on to the move" {
  tab = open_at("Marguerite")
  play(tab, ["Dip in green", "Hint"])
  expect status(tab) == "Hint: take up rod 1." and counts(tab) == ["2", "5"]
  expect tab.attribute(css(".hinted"), "aria-label") == "Take up rod 1"
  tab.click("Take up rod 1")
  expect status(tab) == "Hint: dip it in red." and counts(tab) == ["2", "5"]
  play(tab, ["Dip in red", "Hint"])
  expect status(tab) == "Hint: take up a fresh white rod."
  expect tab.attribute(css(".hinted"), "aria-label") == "Take up a fresh white rod"
  tab.click("Take up a fresh white rod")
  expect status(tab) == "Hint: bundle 8 copies around rod 3." and counts(tab) == ["4", "5"]
}

test "a hint says to undo only once the missing parts don't fit, and a full rack takes a fresh rod" {
  set_time_limit(2m)
  tab = open_at("Marguerite")
  for _ in 0..5 { play(tab, ["Dip in green", "Dip in white"]) }
  tab.click("Dip in green")
  expect status(tab) == "Dipped in green."
  tab.click("Hint")
  expect status(tab) == "Hint: take up rod 1."
  tab.click("Dip in white")
  expect status(tab) == "Dipped in white. This can't become the target now, so undo or take a hint."
  tab.click("Hint")
  expect status(tab) == "Hint: undo back to rod 12, to make room for the missing parts."
  play(tab, ["Dip in green", "Dip in white"])
  expect tab.count(css(".tool:enabled")) == 0
  tab.click("Take up a fresh white rod")
  expect rack(tab) == (16, "16") and tab.count(css(".tool:enabled")) == 0
  expect status(tab)
    == "Took up a fresh white rod, as rod 16. The rack has all its 14 steps, so undo to make room."
}
