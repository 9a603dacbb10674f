import json
import test_tabs { BrowserTab, css, role }
import ../helpers {
  counts, crossings, glass_at, in_hand, open_at, open_flower, open_page, open_still, play,
}
import ../rules/scores { Scores }

with test_tabs

fn scores(tab: BrowserTab) -> List<Text> { tab.texts(css(".pattern small"))[..3] }

test "the book shows the best attempt at each flower, even after a reload" {
  tab = open_page()
  play(tab, ["Dip in red", "Dip in white", "Dip in blue"])
  play(tab, ["Make it again", "Dip in red", "Dip in red", "Dip in white", "Dip in blue"])
  play(tab, ["Next flower", "Dip in white", "Dip in violet", "Pinch to 5 points"])
  tab.reload()
  expect tab.texts(css("h2")) == ["Daisy"]
  tab.click("Pattern book")
  expect tab.is_visible("2 of 24 matched · 5 of 72 stars")
  expect scores(tab) == ["Best 3 · 4 to beat", "Best 3 · 5 to beat", "5 to beat"]
  expect [0, 1, 2, 3].map(stars => tab.count(role(:img, "{stars} of 3 stars"))) == [23, 0, 1, 1]
  daisy = "main li:nth-child(3) canvas"
  expect crossings(tab, daisy, 0.64, "yellow") == 8 and glass_at(tab, daisy, 180.0, 0.95) == "green"
}

test "the book gives each flower's count to beat" {
  tab = open_page()
  tab.click("Pattern book")
  expect tab.texts(css(".pattern small"))[..24]
    == [4, 5, 5, 6, 6, 8, 7, 7, 8, 8, 10, 11, 11, 12, 12, 14, 5, 7, 8, 10, 11, 12, 13, 15].map(
      count => "{count} to beat"
    )
}

test "an unfinished rod waits while another flower is tried, and a finished one doesn't" {
  tab = open_page()
  play(tab, ["Dip in white"])
  open_flower(tab, "Lotus")
  expect in_hand(tab) == "Your rod: yellow rod" and counts(tab) == ["0", "11"]
  open_flower(tab, "Bullseye")
  expect in_hand(tab) == "Your rod: red rod, coated white" and counts(tab) == ["1", "4"]
  play(tab, ["Dip in blue"])
  open_flower(tab, "Bullseye")
  expect in_hand(tab) == "Your rod: red rod"
}

test "the bench doesn't hear its keys from another screen" {
  tab = open_page()
  play(tab, ["Dip in white", "Pattern book"])
  tab.press("ctrl+z")
  tab.click("Bench")
  expect in_hand(tab) == "Your rod: red rod, coated white"
}

test "two tabs add to the same scores" {
  (one, other) = (open_page(), open_page())
  open_flower(other, "Periwinkle")
  play(one, ["Dip in white", "Dip in blue"])
  play(other, ["Dip in white", "Dip in violet", "Pinch to 5 points"])
  one.click("Pattern book")
  expect scores(one) == ["Best 2 · 4 to beat", "Best 3 · 5 to beat", "5 to beat"]
}

test "scores that can't be read don't stop the game" {
  tab = open_page()
  tab.store(:local, "scores", "[oops")
  tab.reload()
  play(tab, ["Dip in white", "Dip in blue"])
  tab.click("Pattern book")
  expect tab.is_visible("1 of 24 matched · 3 of 72 stars")
}

// Buys a hint and presses what it points to, until the target is matched.
fn follow_hints(tab: BrowserTab) {
  while not tab.is_visible("It's a match!") {
    tab.click("Hint")
    for _ in 0..2 {
      if tab.count(css(".rack .hinted")) == 1 { tab.click(css(".rack .hinted")) }
    }

    tab.click(css(".tool.hinted"))
    if tab.count(css("#rack .hinted")) == 1 { tab.click(css("#rack .hinted")) }
  }

  play(tab, [])
}

test "wildflowers come after the last pattern, one after another" {
  set_time_limit(4m)
  tab = open_page()
  open_flower(tab, "Millefiori")
  follow_hints(tab)
  expect counts(tab) == ["22", "14"]
  tab.click("Next flower")
  expect tab.texts(css("h2")) == ["Marguerite"]
  open_flower(tab, "Bouquet")
  follow_hints(tab)
  expect counts(tab) == ["24", "15"]
  tab.click("Next flower")
  expect tab.texts(css("h2")) == ["Wildflower 1"]
  follow_hints(tab)
  open_flower(tab, "Wildflower 2")
  expect tab.texts(css("h2")) == ["Wildflower 2"] and counts(tab) == ["0", "8"]
  tab.click("Paperweight")
  expect tab.is_visible("It holds slices of 3 rods.") and tab.is_visible("Wildflower 1")
}

// The rules' own tests run as native code, and this runs the generator that players get.
test "saved scores lead to the same wildflower in the browser, and its score goes under its number" {
  earlier = List.filled_by(99, at => `"Wildflower ` + "{at + 1}" + `":9`).join(",")
  tab = open_page()
  tab.store(:local, "scores", `{"best":{` + earlier + "}}")
  open_flower(tab, "Wildflower 100")
  expect tab.attribute(css("#target"), "aria-label")
    == "Target: red rod, pinched to 5 points, coated yellow, coated green, 8 of these around "
      + "(red rod), coated white, pinched to 8 points, coated violet"
  play(tab, ["Pinch to 5 points", "Dip in yellow", "Dip in green", "Bundle 8 copies"])
  play(tab, ["Around rod 1", "Dip in white", "Pinch to 8 points", "Dip in violet"])
  expect tab.stored(:local, "scores") == `{"best":{` + earlier + `,"Wildflower 100":7}}`
}

test "a match still shows when the browser has no room to save it" {
  tab = open_page()
  tab.set_storage_full(true)
  play(tab, ["Dip in white", "Dip in blue"])
  expect tab.is_visible("Flawless")
  expect tab.screen().contains("Your changes couldn't be saved on this device.")
  tab.click("Next flower")
  expect tab.texts(css("h2")) == ["Periwinkle"]
}

// Each matched wildflower on this page of the book, as its name and the line under its stars.
fn matched_wildflowers(tab: BrowserTab) -> List<Text> {
  tab.texts(css("main section :is(strong, small)")).chunks(2).map(pair => pair.join(": "))
}

test "a matched wildflower stays in the book, and can be made again for a better score" {
  set_time_limit(2m)
  rest = [
    "Pinch to 4 points", "Dip in blue", "Dip in aqua", "Bundle 8 copies", "Around rod 2",
    "Dip in green",
  ]
  tab = open_at("Wildflower 1")
  play(tab, ["Hint", "Dip in pink"])
  play(tab, rest)
  tab.click("Pattern book")
  expect tab.is_visible("Wildflower 2") and tab.is_visible("0 of 24 matched · 0 of 72 stars")
  expect matched_wildflowers(tab) == ["Wildflower 1: Best 7 · 8 to beat"]
  expect tab.attribute(css("main section .stars"), "aria-label") == "2 of 3 stars"

  open_flower(tab, "Wildflower 1")
  tab.click("Dip in pink")
  open_flower(tab, "Daisy")
  tab.reload()
  open_flower(tab, "Wildflower 1")
  expect in_hand(tab) == "Your rod: violet rod, coated pink" and counts(tab) == ["1", "8"]
  play(tab, rest)
  tab.click("Next flower")
  expect tab.texts(css("h2")) == ["Wildflower 2"]
  tab.click("Pattern book")
  expect matched_wildflowers(tab) == ["Wildflower 1: Best 6 · 8 to beat"]
  expect tab.attribute(css("main section .stars"), "aria-label") == "3 of 3 stars"
  tab.click("Paperweight")
  expect tab.count(css(".tray button")) == 1 and tab.is_visible("Wildflower 1")
}

test "every matched wildflower is listed once with its own best, and opens, whichever they are" {
  set_time_limit(4m)

  // A score that can't be read leaves a gap, and scores needn't have been saved in order.
  (numbers, first_unmatched): (List<Int>, Int) = each(
    ([], 1),
    ([10, 2, 1000, 9], 1),
    (List.filled_by(24, at => at + 1), 25),
    (List.filled_by(26, at => at + 1).filter(number => number != 7), 7),
  )
  var best = Map.of(numbers, number => ("Wildflower {number}", 7 + number % 5))
  for name in ["Daisy", "Wildflower 0", "Wildflower 03", "Wildflower -1", "Wildflower"] {
    best[name] = 30
  }

  tab = open_still()
  tab.store(:local, "scores", json.encode(Scores { best }))
  tab.click("Pattern book")
  expect tab.is_visible("1 of 24 matched · 1 of 72 stars")
  expect tab.is_visible("Matched wildflowers") == not numbers.is_empty()
  var listed = matched_wildflowers(tab)
  while tab.is_visible("Next page") and tab.is_enabled("Next page") {
    tab.click("Next page")
    listed += matched_wildflowers(tab)
  }

  expect listed.map(line => Text(line.cut_text(" · ").0))
    == numbers.sorted().reversed().map(number => "Wildflower {number}: Best {7 + number % 5}")

  // A worse attempt changes no score, and leads on to the first wildflower that isn't matched.
  lowest = numbers.min() else return
  tab.click(css(".pattern strong", text: "Wildflower {lowest}"))
  expect tab.texts(css("h2")) == ["Wildflower {lowest}"]
  follow_hints(tab)
  expect tab.stored(:local, "scores") == json.encode(Scores { best })
  tab.click("Next flower")
  expect tab.texts(css("h2")) == ["Wildflower {first_unmatched}"]
}

test "a wildflower that repeats an earlier one has the same target, and a score of its own" {
  tab = open_still()
  tab.store(:local, "scores", `{"best":{"Wildflower 717":9,"Wildflower 807":8}}`)
  tab.click("Pattern book")
  expect matched_wildflowers(tab)
    == ["Wildflower 807: Best 8 · 8 to beat", "Wildflower 717: Best 9 · 8 to beat"]
  for name in ["Wildflower 717", "Wildflower 807"] {
    open_flower(tab, name)
    expect tab.texts(css("h2")) == [name]
    expect tab.attribute(css("#target"), "aria-label")
      == "Target: white rod, coated red, 4 of these around (white rod), coated blue, 8 of these "
        + "around (white rod, coated red, 4 of these around (white rod)), coated green, coated aqua"
  }
}

test "with 500 wildflowers matched, the book paints only a page of them, and fits a small phone" {
  set_time_limit(2m)
  best = Map.of(List.filled_by(500, at => at + 1), number => ("Wildflower {number}", 9))
  tab = open_still()
  tab.resize(340, 640)
  tab.store(:local, "scores", json.encode(Scores { best }))
  tab.click("Pattern book")
  expect tab.count(css("main section canvas")) == 12 and not tab.overflows_horizontally(css("html"))
  expect tab.texts(css("main section strong"))[0] == "Wildflower 500"
  tab.click("Page 42")
  expect tab.texts(css("main section strong")) == List.filled_by(8, at => "Wildflower {8 - at}")
}
