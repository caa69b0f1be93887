// What several screens are sent. These are kept apart from the saved types, so that a field which
// is added to one of those isn't sent by mistake.
import ../share/aliases { Alias, Color, Feature }

// An alias, and how to draw it.
pub data Mask { key name: Text, color: Color, feature: Feature }

pub fn Mask.new(alias: Alias) -> Mask {
  Mask { name: alias.name(), color: alias.color, feature: alias.animal.feature }
}
