// The colors of glass in the workshop.

pub table Color | label: Str | hex: Literal {
  white         | "White"    | "#f7f3e8"
  yellow        | "Yellow"   | "#ffc92e"
  red           | "Red"      | "#d9262f"
  pink          | "Pink"     | "#ff9dbd"
  violet        | "Violet"   | "#8a45c9"
  blue          | "Blue"     | "#1c3fae"
  aqua          | "Aqua"     | "#5fd0e6"
  green         | "Green"    | "#1f9157"
}
