// An entry's *labels* are what it's listed and found by: its person's name, and its reference.
import server/private_rows { Private }
import ./access
import ./family { Located, Person }
import ./state { Estate, Reference, State }

// The labels in one estate, as one user may read them.
pub type Labels {
  pub readonly db: read State,
  pub readonly user_id: Str,
  pub readonly estate_id: Str,
  pub readonly everyone: Map<Int, Located>,
}

pub fn Labels.new(db: State, user_id: Str, estate_id: Str, estate: Estate) -> Labels {
  Labels { db, user_id, estate_id, everyone: estate.family.deceased.everyone() }
}

// Someone who has been removed keeps the name that they last had.
pub fn Labels.name(self, person_id: Int) -> Text {
  if @everyone.get(person_id) is some(person) { return person.name }
  access.removed_name(@db, @user_id, @estate_id, person_id)
    else panic("whoever has an entry has a name")
}

// Returns none to anyone but the executor.
pub fn Labels.reference(self, position: Int) -> Reference? {
  access.reference(@db, @user_id, @estate_id, position)
}

// Call this when a branch is taken out of the tree, so that its entries still have their names.
pub fn keep_names(edit db: State, executor_id: Str, id: Str, removed: Person) {
  with_entries = Set.of(access.entries(db, executor_id, id).map(entry => entry.person_id))
  for person_id, person in removed.everyone() {
    if with_entries.has(person_id) {
      db.removed_names.put((id, person_id), Private(executor_id, person.name))
    }
  }
}
