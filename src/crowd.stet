// A mask only works in a crowd, so writers are warned while few people can sign in.
import server/saved_state
import ./state { database }

const smallest_crowd = 10

// Only admins may know how many there are, or who.
export query is_small() -> Bool {
  // It reads the accounts alone, and so can't depend on anyone's aliases, strikes or pause.
  claim never uses saved_state.Store except [saved_state.Store.members]

  accounts = database.members().list().items
  accounts.count(it => not it.invited and not it.disabled) < smallest_crowd
}
