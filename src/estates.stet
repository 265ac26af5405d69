// Opening an estate, and listing those that a user may read.
import server/backend { Tx, User }
import server/private_rows { Private }
import ./access
import ./family { Family, Name }
import ./state { Estate, State }

pub data ListedEstate { key id: Text, name: Text }

export query list(user: User, db: State) -> List<ListedEstate> {
  access.estate_ids(db, user)
    .map(id => ListedEstate { id, name: access.estate_to_read(db, user, id).name() })
}

export mutation open(edit db: State, edit tx: Tx, name: Name) -> Text {
  id = tx.new_id()
  db.estates.insert(id, Private(tx.user_id, Estate { family: Family(name) }))
  id
}
