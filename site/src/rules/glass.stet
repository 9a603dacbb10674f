// The colors of glass in the workshop. `deep` is how one looks where it's thick.
import json { Json }

pub table Color | label: Str | hex: Literal | deep: Literal {
  white         | "White"    | "#fbf7ee"    | "#b5a690"
  yellow        | "Yellow"   | "#ffc92e"    | "#cc7400"
  red           | "Red"      | "#dd2730"    | "#7a0a1c"
  pink          | "Pink"     | "#ff9dbd"    | "#cf447d"
  violet        | "Violet"   | "#8a45c9"    | "#421678"
  blue          | "Blue"     | "#1f47c2"    | "#0a1760"
  aqua          | "Aqua"     | "#5fd0e6"    | "#167fa8"
  green         | "Green"    | "#1f9a5b"    | "#084a2f"
}

pub Color is Json
