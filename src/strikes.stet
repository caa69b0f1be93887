// A strike as it's saved. It belongs to a post, and names neither the writer nor the moderator.
import ../share/house_rules { Ground }

pub type Note = Text
  where not it.is_blank() and it.char_count() <= 1_000, "Say why, in up to 1,000 characters."

pub data Reason { ground: Ground, note: Note }

// However many moderators strike a post, it has one Strike, with a reason from each.
pub data Strike { given: Moment, reasons: List<Reason> } where reasons.size >= 1
