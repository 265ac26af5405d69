// Who may see and do what. Queries and mutations get their rows from these functions, and don't
// test the user themselves.
import calls
import server/backend { User }
import server/private_rows
import ./state { Estate, State }

// A stranger gets this too, so that they can't tell which estates exist.
const no_such_estate = "This estate doesn't exist, or its executor hasn't admitted you."

pub fn estate_to_read(db: State, user: User, estate_id: Str) -> Estate {
  claim succeeds == (db.estates.row(estate_id)?.owner == user.id)

  stored = db.estates.get(estate_id) else fail calls.not_found(no_such_estate)
  stored.read(private_rows.read_as(user.id)) else fail calls.not_found(no_such_estate)
}

// Returns the ids of the estates that the user may read, newest first.
pub fn estate_ids(db: State, user: User) -> List<Text> {
  db.estates.all_with_key(it => it.executor, user.id).keys().reversed()
}
