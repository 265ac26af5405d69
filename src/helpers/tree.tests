// Reading and changing an estate's tree and details.
import calls { Edit, Seen }
import server/scenarios { TestClient }
import ../estates { EstateDetails }
import ../family { Details, Name }
import ../history
import ../interview
import ../model { Change, Model }
import ../state { Currency, Value }
import ./hales { id_of }

pub fn seen_now(reader: TestClient, id: Str) -> Seen<Int> {
  Seen.of(reader.send(Server.estates.show(id)).revision)
}

pub fn shares_in(reader: TestClient, id: Str) -> List<Text> {
  people = reader.send(Server.estates.show(id)).report.people
  people
    .filter(entry => entry.standing == :inherits)
    .map(heir => "{heir.details.name} {heir.portion?.fraction else ""}")
}

pub fn events_in(reader: TestClient, id: Str) -> List<Text> {
  reader.send(Server.history.list(id, none)).events.map(it => copy it.text)
}

pub fn set_value(executor: TestClient, id: Str, value: Value?, currency: Currency = :usd) {
  was = executor.send(Server.estates.show(id)).details
  _ = executor.send(Server.estates.update(id, Edit.of(was, EstateDetails {
    ..was,
    value,
    currency,
  })))
}

// Adds a living child, confirms their parent's list, and returns their id.
pub fn add_heir(executor: TestClient, id: Str, parent: Str, name: Name) -> Int {
  heir = executor.send(Server.interview.add_child(id, id_of(parent), name, :living))
  seen = seen_now(executor, id)
  executor.send(Server.interview.set_children_confirmed(id, seen, id_of(parent), true))
  heir
}

// Renames someone in the sample.
pub fn rename(executor: TestClient, id: Str, person: Str, name: Name) {
  people = executor.send(Server.estates.show(id)).report.people
  was = people.first_where(it => it.id == id_of(person))?.details else panic("not in the tree")
  renaming = Edit.of(was, Details { ..was, name })
  _ = executor.send(Server.interview.update_person(id, id_of(person), renaming))
}

// Sends a change as the page would, and returns whether it was accepted.
pub fn is_accepted(executor: TestClient, id: Str, expected: Model, change: Change) -> Bool {
  seen = seen_now(executor, id)
  reply = match change {
    :add(parent, child) =>
      executor.post_call(Server.interview.add_child(id, parent, child.name, child.status))
    :set_confirmed(parent, is_confirmed) =>
      executor.post_call(Server.interview.set_children_confirmed(id, seen, parent, is_confirmed))
    :set_details(person, details) => {
      was = expected.details(person)
      if details.name == was.name and was.status == :unknown {
        executor.post_call(Server.interview.set_status(id, seen, person, details.status))
      } else {
        executor.post_call(Server.interview.update_person(id, person, Edit.of(was, details)))
      }
    }
    :remove(person) => executor.post_call(Server.interview.remove_person(id, seen, person))
  }

  expect reply.status() < 500
  reply.status() == 200
}
