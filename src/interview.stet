// The executor's answers, and her corrections to them. A mutation that decides something takes the
// estate's revision as she saw it, and is refused if the estate has changed since.
import calls { Edit, Seen }
import server/backend { Tx }
import ./access
import ./estates { check_up_to_date, is_revised, save }
import ./event_wording
import ./family { Details, Name, Status }
import ./labels
import ./naming { checked_and_trimmed }
import ./state { State }

// promises.stet proves that such a change lowers no share.
spec fn keeps_facts(before: State, after: State, id: Str) -> Bool {
  opaque
  before.saved(id) is some(was)
    and after.saved(id) is some(now)
    and family.keeps_facts(was.family.deceased, now.family.deceased)
}

export mutation add_child(
  edit db: State,
  edit tx: Tx,
  id: Text,
  parent_id: Int,
  name: Name,
  status: Status,
) -> Int {
  claim if succeeds { is_revised(old db, db, id) }
  claim if succeeds
      and (old db).saved(id) is some(was)
      and was.family.person(parent_id).has_open_question() {
    keeps_facts(old db, db, id)
  }

  var estate = access.estate_to_change(db, tx.user_id, id)
  details = Details { name: checked_and_trimmed(name), status }
  child_id = estate.family.add_child(parent_id, details)
  save(
    edit db,
    edit tx,
    id,
    estate,
    event_wording.addition(details, estate.family.person(parent_id)),
  )
  child_id
}

export mutation set_children_confirmed(
  edit db: State,
  edit tx: Tx,
  id: Text,
  seen: Seen<Int>,
  parent_id: Int,
  are_confirmed: Bool,
) {
  claim if succeeds { (old db).saved(id)?.revision == seen.value }
  claim if succeeds and (old db).saved(id) is some(was) {
    if was.family.person(parent_id).are_children_confirmed == are_confirmed {
      identical(db, old db)
    } else {
      is_revised(old db, db, id)
    }
  }

  claim if succeeds and are_confirmed { keeps_facts(old db, db, id) }

  var estate = access.estate_to_change(db, tx.user_id, id)
  check_up_to_date(estate, seen)
  were_confirmed = estate.family.person(parent_id).are_children_confirmed
  proof family.keeps_own_facts(estate.family.deceased)
  estate.family.set_children_confirmed(parent_id, are_confirmed)
  if are_confirmed == were_confirmed { return }
  save(edit db, edit tx, id, estate, event_wording.confirmation(estate.family.person(parent_id)))
}

export mutation set_status(
  edit db: State,
  edit tx: Tx,
  id: Text,
  seen: Seen<Int>,
  person_id: Int,
  status: Status,
) {
  claim if succeeds { (old db).saved(id)?.revision == seen.value }
  claim if succeeds { is_revised(old db, db, id) or identical(db, old db) }
  claim if succeeds
      and (old db).saved(id) is some(was)
      and was.family.person(person_id).details.status == :unknown {
    keeps_facts(old db, db, id)
  }

  var estate = access.estate_to_change(db, tx.user_id, id)
  check_up_to_date(estate, seen)
  person = estate.family.person(person_id)
  proof family.keeps_own_facts(estate.family.deceased)
  details = Details { ..person.details, status }
  estate.family.set_details(person_id, details)
  if details == person.details { return }
  save(edit db, edit tx, id, estate, event_wording.correction(person.details, details))
}

export mutation update_person(
  edit db: State,
  edit tx: Tx,
  id: Text,
  person_id: Int,
  change: Edit<Details>,
) -> Details {
  claim if succeeds {
    (old db).saved(id) is some(was) and change.over(was.family.person(person_id).details) succeeds
  }

  claim if succeeds { is_revised(old db, db, id) or identical(db, old db) }
  claim if succeeds and (old db).saved(id) is some(was) {
    status = was.family.person(person_id).details.status
    if status == :unknown or status == result.status { keeps_facts(old db, db, id) }
  }

  var estate = access.estate_to_change(db, tx.user_id, id)
  person = estate.family.person(person_id)
  proof family.keeps_own_facts(estate.family.deceased)
  var details = change.over(person.details)
  details.name = checked_and_trimmed(details.name, saved: person.details.name)
  estate.family.set_details(person_id, details)
  if details == person.details { return details }
  save(edit db, edit tx, id, estate, event_wording.correction(person.details, details))
  details
}

export mutation remove_person(
  edit db: State,
  edit tx: Tx,
  id: Text,
  seen: Seen<Int>,
  person_id: Int,
) {
  claim if succeeds { (old db).saved(id)?.revision == seen.value }
  claim if succeeds { is_revised(old db, db, id) }

  var estate = access.estate_to_change(db, tx.user_id, id)
  check_up_to_date(estate, seen)
  person = estate.family.person(person_id)
  estate.family.remove(person_id)
  save(edit db, edit tx, id, estate, event_wording.removal(person))
  labels.keep_names(edit db, tx.user_id, id, person)
}
