// What several screens are sent. These are kept apart from the saved types, so that a field which
// is added to one of those isn't sent by mistake.
import ../share/aliases { Alias, Color, Feature }

// An alias, and how to draw it.
pub data Mask { key name: Text, color: Color, feature: Feature }

pub fn Mask.new(alias: Alias) -> Mask {
  Mask { name: alias.name(), color: alias.color, feature: alias.animal.feature }
}

const excerpt_bytes = 280

pub fn excerpt(text: Str) -> Text {
  if text.size <= excerpt_bytes { text } else { "{text.first_bytes(excerpt_bytes).trim()}…" }
}

expect excerpt("a".repeat(280)) == "a".repeat(280)
expect excerpt("€".repeat(100)) == "€".repeat(93) + "…"
