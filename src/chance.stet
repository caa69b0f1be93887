// Random numbers inside a change.
import server/backend { Tx }

// A transaction can't ask for a random number, but the last 18 of an id's 32 hex digits are one.
pub fn seed(edit tx: Tx) -> Int {
  claim tx.user_id == old tx.user_id and tx.now == old tx.now

  tx.new_id()[20..].parse_digits(16) else panic("an id is in hex")
}
