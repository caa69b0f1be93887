// Who may speak for the company. These rows name people, so they're kept apart from the forum's,
// and none of them has an alias.
import server/store

pub type Office = Text
  where not it.is_blank() and it.char_count() <= 60, "Enter an office of up to 60 characters."

pub type Company {
  pub offices: store.Table<Text, Office> = store.Table(),  // by account
}

pub Company is store.Tables
