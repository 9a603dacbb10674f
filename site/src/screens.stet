// Which of the page's screens is showing.

pub table Screen | label: Str {
  bench          | "Bench"
  book           | "Pattern book"
  paperweight    | "Paperweight"
}

pub var current = Screen.bench

pub fn show(screen: Screen) {
  @current = screen
  Window.scroll("html", 0, 0)
}
