// Who may see and do what. Queries and mutations get their rows from these functions, and don't
// test the user themselves.
import calls
import server/private_rows
import ./state { Estate, State }

// A stranger gets this too, so that they can't tell which estates exist.
const no_such_estate = "This estate doesn't exist, or its executor hasn't admitted you."

pub fn estate_to_read(db: State, user_id: Str, estate_id: Str) -> Estate {
  claim succeeds == db.is_executor(user_id, estate_id)

  stored = db.estates.get(estate_id) else fail calls.not_found(no_such_estate)
  stored.read(private_rows.read_as(user_id)) else fail calls.not_found(no_such_estate)
}

pub fn estate_to_change(db: State, user_id: Str, estate_id: Str) -> Estate {
  claim succeeds == db.is_executor(user_id, estate_id)

  estate_to_read(db, user_id, estate_id)
}

// Returns the ids of the estates that the user may read, newest first.
pub fn estate_ids(db: State, user_id: Str) -> List<Text> {
  db.estates.all_with_key(it => it.executor, user_id).keys().reversed()
}
