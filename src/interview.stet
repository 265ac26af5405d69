// The executor's answers, and her corrections to them. A mutation that decides something takes the
// estate's revision as she saw it, and is refused if the estate has changed since.
import calls { Edit, Seen }
import server/backend { Tx }
import ./access
import ./estates { check_up_to_date, save }
import ./family { Details, Name, Status, trimmed }
import ./history
import ./state { State }

export mutation add_child(
  edit db: State,
  edit tx: Tx,
  id: Text,
  parent_id: Int,
  name: Name,
  status: Status,
) -> Int {
  var estate = access.estate_to_change(db, tx.user_id, id)
  details = Details { name: trimmed(name), status }
  child_id = estate.family.add_child(parent_id, details)
  save(edit db, edit tx, id, estate, history.addition(details, estate.family.person(parent_id)))
  child_id
}

export mutation set_children_confirmed(
  edit db: State,
  edit tx: Tx,
  id: Text,
  seen: Seen<Int>,
  parent_id: Int,
  are_confirmed: Bool,
) {
  var estate = access.estate_to_change(db, tx.user_id, id)
  check_up_to_date(estate, seen)
  estate.family.set_children_confirmed(parent_id, are_confirmed)
  save(edit db, edit tx, id, estate, history.confirmation(estate.family.person(parent_id)))
}

export mutation set_status(
  edit db: State,
  edit tx: Tx,
  id: Text,
  seen: Seen<Int>,
  person_id: Int,
  status: Status,
) {
  var estate = access.estate_to_change(db, tx.user_id, id)
  check_up_to_date(estate, seen)
  person = estate.family.person(person_id)
  details = Details { ..person.details, status }
  estate.family.set_details(person_id, details)
  if details == person.details { return }
  save(edit db, edit tx, id, estate, history.correction(person.details, details))
}

export mutation update_person(
  edit db: State,
  edit tx: Tx,
  id: Text,
  person_id: Int,
  change: Edit<Details>,
) -> Details {
  var estate = access.estate_to_change(db, tx.user_id, id)
  person = estate.family.person(person_id)
  var details = change.over(person.details)
  details.name = trimmed(details.name)
  estate.family.set_details(person_id, details)
  if details == person.details { return details }
  save(edit db, edit tx, id, estate, history.correction(person.details, details))
  details
}

export mutation remove_person(
  edit db: State,
  edit tx: Tx,
  id: Text,
  seen: Seen<Int>,
  person_id: Int,
) {
  var estate = access.estate_to_change(db, tx.user_id, id)
  check_up_to_date(estate, seen)
  person = estate.family.person(person_id)
  estate.family.remove(person_id)
  save(edit db, edit tx, id, estate, history.removal(person))
}
