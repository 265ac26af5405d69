// Reading and changing an estate's tree and details. A helper whose name ends in "ing" returns a
// call at the current revision, and doesn't send it. So a test can let that call go out of date, or
// have someone else send it.
import calls { Edit, ExportCall, Seen }
import server/scenarios { TestClient }
import ../estates { EstateDetails }
import ../family { Details, Name, Status }
import ../history
import ../interview
import ../model { Change, Model }
import ../state { Currency, Value }

pub fn seen_now(reader: TestClient, id: Str) -> Seen<Int> {
  Seen.of(reader.send(Server.estates.show(id)).revision)
}

pub fn shares_in(reader: TestClient, id: Str) -> List<Text> {
  people = reader.send(Server.estates.show(id)).report.people
  people
    .filter(person => person.standing == :inherits)
    .map(heir => "{heir.details.name} {heir.portion?.fraction else ""}")
}

pub fn events_in(reader: TestClient, id: Str) -> List<Text> {
  reader.send(Server.history.list(id, none)).events.map(it => Text(it.text))
}

pub fn confirming(executor: TestClient, id: Str, parent_id: Int) -> ExportCall<()> {
  Server.interview.set_children_confirmed(id, seen_now(executor, id), parent_id, true)
}

pub fn reopening(executor: TestClient, id: Str, parent_id: Int) -> ExportCall<()> {
  Server.interview.set_children_confirmed(id, seen_now(executor, id), parent_id, false)
}

pub fn marking(executor: TestClient, id: Str, person_id: Int, status: Status) -> ExportCall<()> {
  Server.interview.set_status(id, seen_now(executor, id), person_id, status)
}

pub fn removing_person(executor: TestClient, id: Str, person_id: Int) -> ExportCall<()> {
  Server.interview.remove_person(id, seen_now(executor, id), person_id)
}

// Adds a living child, confirms their parent's list, and returns their id.
pub fn add_heir(executor: TestClient, id: Str, parent_id: Int, name: Name) -> Int {
  heir = executor.send(Server.interview.add_child(id, parent_id, name, :living))
  executor.send(confirming(executor, id, parent_id))
  heir
}

// Marks someone as dead, and then adds an heir under them.
pub fn pass_to_heir(executor: TestClient, id: Str, parent_id: Int, name: Name) -> Int {
  executor.send(marking(executor, id, parent_id, :dead))
  add_heir(executor, id, parent_id, name)
}

pub fn rename(executor: TestClient, id: Str, person_id: Int, name: Name) {
  people = executor.send(Server.estates.show(id)).report.people
  was = people.first_where(it => it.id == person_id)?.details else panic("not in the tree")
  renaming = Edit.of(was, Details { ..was, name })
  _ = executor.send(Server.interview.update_person(id, person_id, renaming))
}

pub fn set_value(executor: TestClient, id: Str, value: Value?, currency: Currency = :usd) {
  was = executor.send(Server.estates.show(id)).details
  _ = executor.send(Server.estates.update(id, Edit.of(was, EstateDetails {
    ..was,
    value,
    currency,
  })))
}

// Sends one of the model's changes as the page would, and returns whether it was accepted.
pub fn is_accepted(executor: TestClient, id: Str, expected: Model, change: Change) -> Bool {
  reply = match change {
    :add(parent, child) =>
      executor.post_call(Server.interview.add_child(id, parent, child.name, child.status))
    :set_confirmed(parent, true) => executor.post_call(confirming(executor, id, parent))
    :set_confirmed(parent, false) => executor.post_call(reopening(executor, id, parent))
    :set_details(person, details) => {
      was = expected.details(person)
      if details.name == was.name and was.status == :unknown {
        executor.post_call(marking(executor, id, person, details.status))
      } else {
        executor.post_call(Server.interview.update_person(id, person, Edit.of(was, details)))
      }
    }
    :remove(person) => executor.post_call(removing_person(executor, id, person))
  }

  expect reply.status() < 500
  reply.status() == 200
}
