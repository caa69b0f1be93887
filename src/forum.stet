// What has been said in the forum. No row here names an account, so nothing that's worked out from
// these tables can give a person away.
import server/store
import ../share/topics { Topic }

// A form shows the message that follows each `where`.
pub type Title = Text
  where not it.is_blank() and it.char_count() <= 140, "Enter a title of up to 140 characters."

pub data Thread { title: Title, topic: Topic }

pub type Forum {
  pub threads: store.Table<Int, Thread> = store.Table(),  // numbered from 1
}

pub Forum is store.Tables
