// How figures are put into words.
import ./hoop { Kind }
import ./outline { Outfit }

pub fn centimeters(meters: F64, places: Int = 1) -> Text {
  "{(meters * 100.0).to_fixed(places)} cm"
}

pub fn score_words(millimeters: Int) -> Text { centimeters(F64(millimeters) / 1000.0) }

pub fn best_words(millimeters: Int?) -> Text {
  if millimeters is some(score) { score_words(score) } else { "not won" }
}

pub fn coat_words(bulk: F64) -> Text {
  if bulk == 0.0 { "none" } else { "{percent(bulk)} bulk" }
}

pub fn belt_words(tight: F64) -> Text {
  if tight == 0.0 { "none" } else { "{percent(tight)} tight" }
}

pub fn tempo_words(tempo: F64) -> Text { "{tempo.to_fixed(2)} a second" }

// Saved notebooks name their hoops in this way, and "smallest yet" finds its lines by it.
pub fn hoops_words(kinds: [Kind]) -> Text { kinds.map(kind => kind.label).join(", ") }

pub fn outfit_words(outfit: Outfit) -> Text {
  var pieces = List<Text>()
  if outfit.coat > 0.0 { pieces.push("coat at {coat_words(outfit.coat)}") }
  if outfit.belt > 0.0 {
    pieces.push("belt {belt_words(outfit.belt)} at {centimeters(outfit.belt_height, places: 0)}")
  }

  if pieces.is_empty() { "her dress" } else { pieces.join(", ") }
}

fn percent(part: F64) -> Text { "{(part * 100.0).to_fixed(0)}%" }
