// The colors of wool on the shelf.
import colors { Color }

// Saved pictures name a dye by its letter, so those can't change.
pub table Dye | label: Str       | letter: Char | red: u8 | green: u8 | blue: u8 {
  undyed      | "Undyed"         | '.'          | 236     | 224       | 198
  weld        | "Weld yellow"    | 'y'          | 240     | 192       | 72
  onion       | "Onion orange"   | 'o'          | 226     | 130       | 54
  madder      | "Madder red"     | 'r'          | 186     | 52        | 42
  cochineal   | "Cochineal pink" | 'p'          | 224     | 126       | 128
  logwood     | "Logwood purple" | 'v'          | 116     | 72        | 128
  indigo      | "Indigo"         | 'i'          | 42      | 62        | 122
  woad        | "Woad blue"      | 'b'          | 104     | 156       | 196
  saxon       | "Saxon teal"     | 't'          | 34      | 116       | 122
  nettle      | "Nettle green"   | 'g'          | 120     | 148       | 74
  walnut      | "Walnut brown"   | 'w'          | 116     | 76        | 48
  gall        | "Oak gall black" | 'k'          | 48      | 42        | 48
}

pub fn Dye.color(self) -> Color { colors.rgb(@red, @green, @blue) }
