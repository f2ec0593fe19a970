// Each noodle has its own color, so that the eye can follow it through the tangle.
pub table Flavor | label: Str  | color: Literal | edge: Literal | shine: Literal {
  egg            | "Egg"       | "#f6cb5a"      | "#b07d1c"     | "#fff0b5"
  tomato         | "Tomato"    | "#f07f45"      | "#a8421a"     | "#ffc39d"
  beet           | "Beet"      | "#c9508a"      | "#7f2451"     | "#f5a9cc"
  squid_ink      | "Squid ink" | "#464a5e"      | "#1d1f2b"     | "#969db8"
  spinach        | "Spinach"   | "#5fb48a"      | "#2a6f50"     | "#b9ecd2"
}

pub fn flavor_of(noodle: Int) -> Flavor { Flavor.all[noodle % Flavor.all.size] }
