import test_tabs { BrowserTab, css }

pub fn play(tab: BrowserTab, buttons: [Str]) {
  for button in buttons { tab.click(button) }
}

// The moves spent, and the count to beat.
pub fn counts(tab: BrowserTab) -> List<Text> { tab.texts(css(".counts dd")) }

pub fn status(tab: BrowserTab) -> Text { tab.texts(css(".rack [role=status]")).join("|") }

pub fn in_hand(tab: BrowserTab) -> Text { tab.attribute(css("#in-hand"), "aria-label") else "" }

pub fn open_daisy(tab: BrowserTab) {
  play(tab, ["Dip in white", "Dip in blue"])
  tab.click("Next flower")
  play(tab, ["Dip in white", "Dip in violet", "Pinch to 5 points"])
  tab.click("Next flower")
}
