// The colors in the glazier's rack, as they look with light behind them.
pub table Glass | label: Str      | hue: Int | saturation: Int | lightness: Int {
  sky           | "Sky blue"      | 200      | 82              | 68
  ice           | "Ice blue"      | 190      | 72              | 83
  cobalt        | "Cobalt"        | 220      | 84              | 46
  midnight      | "Midnight blue" | 234      | 64              | 33
  teal          | "Teal"          | 186      | 88              | 33
  turquoise     | "Turquoise"     | 175      | 68              | 50
  emerald       | "Emerald"       | 148      | 72              | 33
  lime          | "Lime"          | 86       | 62              | 50
  gold          | "Gold"          | 47       | 98              | 57
  amber         | "Amber"         | 31       | 98              | 54
  peach         | "Peach"         | 22       | 96              | 76
  ruby          | "Ruby"          | 352      | 84              | 46
  rose          | "Rose"          | 342      | 78              | 70
  plum          | "Plum"          | 300      | 52              | 35
  mulberry      | "Mulberry"      | 322      | 58              | 50
  violet        | "Violet"        | 264      | 56              | 58
  umber         | "Umber"         | 22       | 62              | 31
  opal          | "Opal"          | 46       | 90              | 88
}
