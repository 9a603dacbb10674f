import json
import test_tabs { BrowserTab, css }
import ./helpers {
  Walk, all_that_is_saved, buttons_on, counts, in_hand, kind_of, name_in, open_at, open_flower,
  open_still, play, rack, status,
}
import ./rules/book

with test_tabs

test "a flower of one's own outlasts the tab that it was begun in" {
  tab = open_at("Free bench")
  play(tab, ["Start from green", "Dip in pink", "Bundle 5 copies", "Around rod 1"])
  tab.close()
  later = open_at("Free bench")
  expect in_hand(later) == "Your rod: green rod, coated pink, 5 of these around (green rod)"
}

test "an attempt outlasts a reload, with its count and the hint that was paid for" {
  tab = open_still()
  play(tab, ["Dip in white", "Dip in red", "Undo", "Hint"])
  tab.reload()
  expect in_hand(tab) == "Your rod: red rod, coated white" and counts(tab) == ["3", "4"]
  expect status(tab) == "Hint: dip it in blue."
}

test "a rack is saved as exactly this text, before Start over and after it" {
  tab = open_at("Free bench")
  play(tab, ["Dip in red", "Take up rod 1", "Pinch to 5 points", "Take up a fresh white rod"])
  play(tab, ["Bundle 6 copies", "Around rod 2", "Take up rod 3"])
  moves = `"moves":[{"dip":"red"},{"branch":[0,{"pinch":5}]},{"fresh":"white"},{"bundle":[6,1]}]`
  expect tab.stored(:local, "shelf")
    == `{"flowers":{},"free":{"core":"yellow",` + moves + `,"spent":3,"has_hint":false,"held":2}}`
  tab.click("Start over")
  expect tab.stored(:local, "shelf")
    == `{"flowers":{},"free":{"core":"yellow","moves":[],"spent":0,"has_hint":false,`
      + `"cleared":{"core":"yellow",`
      + moves
      + `,"held":2}}}`
}

fn bench_buttons(tab: BrowserTab) -> List<Text> {
  elsewhere = ["Bench", "Pattern book", "Paperweight", "Zoom", "Keep turning"]
  buttons_on(tab).filter(label => not elsewhere.any(name => label.starts_with(name)))
}

fn buttons_that_work(tab: BrowserTab) -> List<Text> {
  bench_buttons(tab).filter(label => not label.ends_with(", on")).map(name_in)
}

fn work_on_show(tab: BrowserTab) -> List<Text> {
  [in_hand(tab)] + counts(tab) + tab.texts(css("#rack li, .hinted")) + buttons_that_work(tab)
}

test "whatever was pressed last, a reload leaves the work as it was" {
  set_time_limit(8m)
  flower = each("Poinsettia", "Columbine", "Free bench")
  tab = open_at(flower)
  var walk = Walk(2)
  for _ in 0..24 {
    tab.click(walk.choose(buttons_that_work(tab)))
    if tab.count(css("#rack.choosing")) == 1 { continue }
    before = work_on_show(tab)
    tab.reload()
    open_flower(tab, flower)
    expect work_on_show(tab) == before
  }

  extras: List<Text> = if flower == "Free bench" {
    ["Start from", "Set it", "Take up"]
  } else {
    ["Hint"]
  }

  for button in extras + ["Dip in", "Pinch to", "Around rod", "Undo", "Start over"] {
    expect walk.kinds_pressed.has(button)
  }
}

test "two tabs keep their own rods while they're open, and save them side by side" {
  set_time_limit(2m)
  (one, other) = (open_still(), open_still())
  play(one, ["Dip in white"])
  play(other, ["Dip in blue"])
  open_flower(one, "Daisy")
  open_flower(other, "Lotus")
  play(one, ["Dip in pink"])
  play(other, ["Dip in aqua"])
  open_flower(one, "Bullseye")
  expect in_hand(one) == "Your rod: red rod, coated white"

  // At the flower that both worked on, the later move is the one that's saved.
  later = open_still()
  for (flower, rod) in [
    ("Bullseye", "red rod, coated blue"),
    ("Daisy", "yellow rod, coated pink"),
    ("Lotus", "yellow rod, coated aqua"),
  ] {
    open_flower(later, flower)
    expect in_hand(later) == "Your rod: {rod}"
  }
}

test "a press that changes nothing leaves the design that another tab saved" {
  set_time_limit(2m)
  (one, other) = (open_still(), open_still())
  for tab in [one, other] { open_flower(tab, "Free bench") }
  play(other, ["Dip in red", "Pinch to 6 points", "Dip in white"])
  play(other, ["Bundle 6 copies", "Around rod 2"])
  dips = each(false, true)
  if dips {
    play(one, ["Dip in blue"])
  } else {
    play(one, ["Take up rod 1", "Start from yellow", "Take up a fresh yellow rod"])
  }

  one.reload()
  open_flower(one, "Free bench")
  others = "red, pinched to 6 points, coated white, 6 of these around (yellow rod, coated red)"
  expect in_hand(one) == "Your rod: yellow rod, coated {if dips { "blue" } else { others }}"
}

test "taking up the rod in hand leaves another tab's attempt at a flower" {
  (one, other) = (open_still(), open_still())
  for tab in [one, other] { open_flower(tab, "Marguerite") }
  play(other, ["Dip in red"])
  play(one, ["Take up rod 1"])
  one.reload()
  open_flower(one, "Marguerite")
  expect in_hand(one) == "Your rod: yellow rod, coated red" and counts(one)[0] == "1"
}

const others_draft = `{"core":"yellow","moves":[{"dip":"green"}],"spent":99,"has_hint":false}`
const others_shelf = `{"flowers":{"Marguerite":` + others_draft + `},"free":` + others_draft + `}`

// Another tab saves its rod just before this press. Returns whether the press changed the work.
fn press_after_another_tab(tab: BrowserTab, flower: Str, button: Str) -> Bool {
  tab.store(:local, "shelf", others_shelf)
  before = (in_hand(tab), rack(tab), counts(tab))
  tab.click(button)
  stored = tab.stored(:local, "shelf") else ""
  if (in_hand(tab), rack(tab), counts(tab)) == before {
    expect (button, stored) == (button, others_shelf)
    return false
  }

  level = book.levels.first_where(level => level.name == flower)
  bench = json.decode<Shelf>(stored).bench_for(level) else panic("the rod is unfinished")
  expect "Your rod: {bench.rack.in_hand().description()}" == in_hand(tab) and bench.spent < 99
  true
}

test "a press takes the place of another tab's rod exactly when it changes the work" {
  set_time_limit(4m)
  flower = each("Marguerite", "Free bench")
  tab = open_at(flower)
  var walk = Walk(3), outcomes = Set<(Text, Bool)>()
  for _ in 0..16 {
    button = walk.choose(bench_buttons(tab).map(name_in))

    // It's usually a second press that has nothing left to change.
    for _ in 0..2 {
      if not bench_buttons(tab).map(name_in).has(button) { break }
      outcomes.add((kind_of(button), press_after_another_tab(tab, flower, button)))
    }
  }

  expect outcomes.has(("Take up", false)) and outcomes.has(("Dip in", true))
  expect outcomes.has(("Dip in", false)) == (flower == "Free bench")
}

test "a press that changes nothing doesn't send a late save over another tab's rod" {
  tab = open_still()
  play(tab, ["Dip in white", "Dip in blue", "Paperweight", "Green ground"])
  open_flower(tab, "Marguerite")
  tab.set_storage_full(true)
  play(tab, ["Dip in red"])
  tab.set_storage_full(false)
  tab.store(:local, "shelf", others_shelf)
  presses: List<Str> = each(["Take up rod 2"], ["Paperweight", "Green ground"])
  play(tab, presses)
  expect tab.stored(:local, "shelf") == others_shelf
}

test "an unfinished rod still waits when the browser has no room to save it" {
  tab = open_still()
  tab.set_storage_full(true)
  play(tab, ["Dip in white", "Dismiss", "Dip in red"])
  expect not tab.screen().contains("couldn't be saved")
  open_flower(tab, "Daisy")
  open_flower(tab, "Bullseye")
  expect in_hand(tab) == "Your rod: red rod, coated white, coated red"

  // Dismissing the notice about the rod doesn't hide the one about the match.
  play(tab, ["Undo", "Dip in blue"])
  expect tab.screen().contains("couldn't be saved")
}

test "one rod that can't be read doesn't cost the player the others" {
  tab = open_still()
  bad = `{"name":"Bad","core":"red","moves":[{"pinch":3}]}`
  good = `{"name":"Good","core":"green","moves":[{"dip":"white"}]}`
  tab.store(:local, "tray", `{"canes":[` + "{bad},{good}]}")
  play(tab, ["Dip in white", "Dip in blue"])
  tab.reload()
  tab.click("Paperweight")
  expect tab.is_visible("It holds slices of 2 rods.") and tab.is_visible("Good")

  // The text that was passed over can still be recovered by hand.
  expect (tab.stored(:local, "tray.replaced") else "").contains(bad)
}

// The JSON of a value, and of every value inside it.
fn values_in(node: json.Node) -> List<Text> fails json.Error {
  var found: List<Text> = [node.json()]
  match node.value() {
    :list(items) => for item in items { found += values_in(item) }
    :object(members) => for member in members { found += values_in(member.value) }
    else => {}
  }

  found
}

// The entry, with each of its values spoiled in turn, in each of several ways.
fn spoiled(entry: Str) -> List<Text> {
  values_in(json.parse(entry).root())
    .flat_map(value => ["null", "-1", `"teal"`, "[]"].map(junk => entry.replace(value, junk)))
}

test "however a saved rod is spoiled, the rods on either side of it are still shown" {
  (first, last) =
    (`{"name":"First","core":"red","moves":[]}`, `{"name":"Last","core":"blue","moves":[]}`)
  tab = open_still()
  tab.click("Paperweight")
  for bad in spoiled(`{"name":"Bad","core":"pink","moves":[{"pinch":5}],"is_set":true}`) {
    tab.store(:local, "tray", `{"canes":[` + "{first},{bad},{last}]}")
    expect tab.is_visible("First") and tab.is_visible("Last")
  }
}

test "however a saved score is spoiled, the other flowers keep their stars" {
  tab = open_still()
  tab.click("Pattern book")
  for bad in spoiled("9") {
    tab.store(:local, "scores", `{"best":{"Bullseye":2,"Daisy":` + bad + `,"Lotus":9}}`)
    expect tab.is_visible("Best 2 · 4 to beat") and tab.is_visible("Best 9 · 11 to beat")
  }
}

test "however an unfinished rod is spoiled, the others still wait" {
  set_time_limit(2m)
  good = `{"core":"yellow","moves":[{"dip":"white"}],"spent":1,"has_hint":false}`
  tab = open_still()
  for bad in spoiled(good) {
    flowers = `{"Lotus":` + bad + `,"Daisy":` + good + `}`
    tab.store(:local, "shelf", `{"flowers":` + flowers + `,"free":` + bad + `}`)
    tab.store(:local, "scores", `{"best":{"Bullseye":2,"Periwinkle":3}}`)
    tab.reload()
    expect in_hand(tab) == "Your rod: yellow rod, coated white"
  }
}

test "a match that couldn't be saved is saved with the next move, once there's room" {
  set_time_limit(2m)
  tab = open_still()
  tab.set_storage_full(true)
  play(tab, ["Dip in white", "Dip in blue"])
  expect tab.screen().contains("couldn't be saved")
  tab.set_storage_full(false)
  play(tab, ["Next flower", "Dip in white"])
  tab.reload()
  expect tab.texts(css("h2")) == ["Periwinkle"] and counts(tab) == ["1", "5"]
  tab.click("Pattern book")
  expect tab.is_visible("1 of 24 matched · 3 of 72 stars") and tab.is_visible("Best 2 · 4 to beat")
  tab.click("Paperweight")
  expect tab.count(css(".tray button")) == 1 and tab.is_visible("Bullseye")
}

// This changes the scores, the tray, the design and the shelf, and ends at Periwinkle.
fn change_everything(tab: BrowserTab) {
  play(tab, ["Dip in white", "Dip in blue", "Paperweight", "Bullseye", "Green ground", "Bench"])
  play(tab, ["Next flower", "Dip in white"])
}

test "once there's room, any change leaves just what a browser that was never full would have" {
  set_time_limit(4m)
  next: List<Str> =
    each(["Dip in violet"], ["Undo"], ["Paperweight", "Bullseye"], ["Paperweight", "Circlets"])
  saved = ["full", "roomy"].map(browser => {
    tab = open_still(browser: browser)
    tab.set_storage_full(browser == "full")
    change_everything(tab)
    expect tab.screen().contains("couldn't be saved") == (browser == "full")
    tab.set_storage_full(false)
    play(tab, next)
    expect not tab.screen().contains("couldn't be saved")
    all_that_is_saved(tab)
  })

  expect saved[0] == saved[1] and saved[0].size == 4
}

test "what couldn't be saved is added to what another tab has saved since, and undoes none of it" {
  set_time_limit(4m)
  one = open_still()
  one.set_storage_full(true)
  change_everything(one)
  one.set_storage_full(false)

  other = open_at("Daisy")
  play(other, ["Dip in white", "Bundle 8 copies", "Around rod 1", "Dip in green", "Next flower"])
  play(other, ["Hint", "Paperweight", "Circlets"])

  // A try that fails again mustn't lose either tab's work, or count a change twice.
  one.set_storage_full(true)
  play(one, ["Hint"])
  one.set_storage_full(false)
  play(one, ["Dip in violet"])
  expect not one.screen().contains("couldn't be saved")

  later = open_still()
  expect in_hand(later) == "Your rod: yellow rod, coated white, coated violet"
  expect counts(later) == ["3", "5"]
  open_flower(later, "Edelweiss")
  expect counts(later) == ["1", "6"]
  later.click("Pattern book")
  expect later.is_visible("2 of 24 matched · 6 of 72 stars")
  later.click("Paperweight")
  expect ["Daisy", "Bullseye", "Circlets", "Green ground"].map(
    name => later.attribute(name, "aria-pressed") else ""
  ) == ["true", "false", "true", "true"]
}

test "text that can't be read is still set aside by a save that comes late" {
  tab = open_still()
  tab.store(:local, "scores", "[oops")
  tab.set_storage_full(true)
  play(tab, ["Dip in white", "Dip in blue"])
  tab.set_storage_full(false)
  tab.click("Make it again")
  expect tab.stored(:local, "scores") == `{"best":{"Bullseye":2}}`
  expect tab.stored(:local, "scores.unread") == "[oops"
}

// These are as the page wrote them before there was any taking up.
const earlier_tray = `{"canes":[`
  + `{"name":"Bullseye","core":"red","moves":[{"dip":"white"},{"dip":"blue"}],"is_set":true},`
  + `{"name":"Daisy","core":"yellow","moves":[{"dip":"white"},{"bundle":[8,0]},{"dip":"green"}],`
  + `"is_set":false}]}`

const earlier_shelf = `{"flowers":{"Millefiori":{"core":"yellow",`
  + `"moves":[{"dip":"red"},{"bundle":[8,0]}],"spent":4,"has_hint":true}},`
  + `"free":{"core":"green","moves":[],"spent":0,"has_hint":false,`
  + `"cleared":{"core":"blue","moves":[{"pinch":5}]}}}`

test "saves from before taking up open at Marguerite, with everything as it was" {
  set_time_limit(4m)
  names = book.levels[..16].map(level => level.name) + ["Wildflower 1"]
  earlier_scores = json.encode(Scores { best: Map.of(names, name => (name, 20)) })
  tab = open_still()
  for (key, text) in [
    ("scores", earlier_scores),
    ("tray", earlier_tray),
    ("shelf", earlier_shelf),
  ] {
    tab.store(:local, key, text)
  }

  tab.reload()
  expect tab.texts(css("h2")) == ["Marguerite"] and tab.is_visible("Take up rod 1")
  tab.click("Pattern book")
  expect tab.is_visible("16 of 24 matched · 16 of 72 stars")
  open_flower(tab, "Millefiori")
  expect in_hand(tab) == "Your rod: yellow rod, coated red, 8 of these around (yellow rod)"
  expect counts(tab) == ["4", "14"] and rack(tab) == (3, "3")
  expect status(tab) == "Hint: undo back to rod 2, the last one that was right."
  expect not tab.screen().contains("Take up")
  open_flower(tab, "Wildflower 2")
  expect not tab.screen().contains("Take up")

  open_flower(tab, "Free bench")
  tab.click("Undo")
  expect in_hand(tab) == "Your rod: blue rod, pinched to 5 points"

  // Bullseye's rod is already in the paperweight, and Daisy's was taken out.
  play(tab, ["Start over", "Start from yellow", "Take up a fresh red rod"])
  play(tab, ["Dip in white", "Dip in blue"])
  expect tab.is_disabled("It's with your finished rods")
  expect tab.stored(:local, "tray") == earlier_tray
  play(tab, ["Take up rod 1", "Dip in white", "Bundle 8 copies", "Around rod 1", "Dip in green"])
  play(tab, ["Set it in the paperweight", "Paperweight"])
  expect tab.count(css(".tray button")) == 2 and tab.is_visible("It holds slices of 2 rods.")
  expect tab.stored(:local, "scores") == earlier_scores
}
