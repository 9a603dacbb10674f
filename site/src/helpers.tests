// What the page's tests share.
import json
import random { Rng }
import test_tabs { BrowserTab, css, open_blank_tab, open_tab, wait }
import ./rules/tray { Tray }
import ./screens { Screen }

// A tab that draws few frames, since no test needs them all.
pub fn open_page() -> BrowserTab {
  tab = open_tab("/")
  tab.set_frame_rate(4)
  tab
}

// A tab with no animation, where the paperweight starts at rest. Tabs in one browser share its
// storage.
pub fn open_still(browser: Str = "tab") -> BrowserTab {
  tab = open_blank_tab(browser: browser)
  tab.set_frame_rate(4)
  tab.set_reduced_motion(true)
  tab.visit("/")
  tab
}

// A still tab at a flower, or at the free bench.
pub fn open_at(flower: Str) -> BrowserTab {
  tab = open_still()
  open_flower(tab, flower)
  tab
}

// A still tab at the paperweight, with these finished rods.
pub fn open_with(tray: Tray) -> BrowserTab {
  tab = open_still()
  tab.store(:local, "tray", json.encode(tray))
  tab.click("Paperweight")
  tab
}

pub fn open_flower(tab: BrowserTab, name: Str) {
  tab.click("Pattern book")
  tab.click(css(".pattern strong", text: name))
}

// Presses each button in turn, and lets the glass cool.
pub fn play(tab: BrowserTab, buttons: [Str]) {
  for button in buttons { tab.click(button) }
  wait(1500ms)
}

// The labels of the buttons that are enabled, with ", on" after those that are chosen. These are
// read off the screen, so that a button that's added later gets pressed too.
pub fn buttons_on(tab: BrowserTab) -> List<Text> {
  labels = tab.screen().split('[').list()[1..].map(rest => Text(rest.cut(']').0))
  labels.filter(label => not label.ends_with("disabled"))
}

pub fn name_in(label: Str) -> Text { (label.strip_suffix(", on") else label).cut(':').0 }

pub fn kind_of(label: Str) -> Text {
  words = label.words().list()
  words[..min(2, words.size)].join(" ")
}

// Chooses buttons at random, in a way that soon gets round to every kind.
pub type Walk { chance: Rng, pub readonly kinds_pressed: Set<Text> = Set() }

pub fn Walk.new(seed: Int) -> Walk { Walk { chance: random.new(seed) } }

// A kind of button that hasn't been pressed yet goes first, and another screen's tab last.
pub fn Walk.choose(edit self, buttons: [Text]) -> Text {
  untried = buttons.filter(label => not @kinds_pressed.has(kind_of(label)))
  here = untried.filter(label => not Screen.all.any(screen => screen.label == name_in(label)))
  choices = [here, untried].first_where(labels => not labels.is_empty()) else buttons.list()
  label = choices[@chance.below(choices.size)]
  @kinds_pressed.add(kind_of(label))
  label
}

pub fn all_that_is_saved(tab: BrowserTab) -> List<(Text, Text?)> {
  tab.stored_keys(:local).sorted().map(key => (key, tab.stored(:local, key)))
}

pub fn saved_tray(tab: BrowserTab) -> Tray { json.decode<Tray>(tab.stored(:local, "tray") else "") }

// The moves spent, and the count to beat.
pub fn counts(tab: BrowserTab) -> List<Text> { tab.texts(css(".counts dd")) }

pub fn status(tab: BrowserTab) -> Text { tab.texts(css(".slices > [role=status]")).join("|") }

pub fn in_hand(tab: BrowserTab) -> Text { tab.attribute(css("#in-hand"), "aria-label") else "" }

// How many rods the rack has, and the number of the one that's marked as in hand.
pub fn rack(tab: BrowserTab) -> (Int, Text) {
  (tab.count(css("#rack li")), tab.texts(css("#rack [aria-current=true]")).join("|"))
}

const swatches = [
  ("white", 251, 247, 238), ("yellow", 255, 201, 46), ("red", 221, 39, 48), ("pink", 255, 157, 189),
  ("violet", 138, 69, 201), ("blue", 31, 71, 194), ("aqua", 95, 208, 230), ("green", 31, 154, 91),
]

// The glass that a canvas shows at some degrees clockwise from the top, and at a distance from the
// middle that's a share of the slice's radius.
pub fn glass_at(tab: BrowserTab, canvas: Str, degrees: F64, distance: F64) -> Text {
  middle = tab.bounding_box(css(canvas)).width / 2.0
  (angle, pixels) = (degrees.to_radians(), distance * 0.9 * middle)
  seen = tab.color_at(css(canvas), middle + pixels * angle.sin(), middle - pixels * angle.cos())
  if seen.a < 128 { return "air" }
  nearest = swatches.min_by(
    ((_, r, g, b)) => (seen.r - r).pow(2) + (seen.g - g).pow(2) + (seen.b - b).pow(2)
  )
  (nearest else panic("there are swatches")).0
}

// How many separate times a circle of this radius passes through a color.
pub fn crossings(tab: BrowserTab, canvas: Str, distance: F64, color: Str) -> Int {
  is_inside = List.filled_by(48, at => glass_at(tab, canvas, F64(at) * 7.5, distance) == color)
  var count = 0
  for at in 0..48 {
    if is_inside[at] and not is_inside[(at + 1) % 48] { count += 1 }
  }

  count
}
