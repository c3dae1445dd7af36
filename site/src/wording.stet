// How figures are put into words.

pub fn centimeters(meters: F64, places: Int = 1) -> Text {
  "{(meters * 100.0).to_fixed(places)} cm"
}

pub fn coat_words(bulk: F64) -> Text {
  if bulk == 0.0 { "none" } else { "{percent(bulk)} bulk" }
}

pub fn belt_words(tight: F64) -> Text {
  if tight == 0.0 { "none" } else { "{percent(tight)} tight" }
}

fn percent(part: F64) -> Text { "{(part * 100.0).to_fixed(0)}%" }
