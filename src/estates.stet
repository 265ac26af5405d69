// Opening, reading, editing and deleting estates. interview.stet changes their trees.
import calls { Edit, Seen }
import time
import server/backend { Tx, User }
import server/private_rows { Private }
import ./access
import ./family { Family, Name }
import ./report { Portion, Report }
import ./sample
import ./state { Currency, Estate, State, Value }

const max_estates_each = 100

pub data EstateDetails {
  name: Name,
  died_on: time.Date? = none,
  value: Value? = none,
  currency: Currency = :usd,
}

pub data ShownEstate {
  id: Text,
  revision: Int,
  details: EstateDetails,
  executor: Text,
  is_executor: Bool,
  report: Report,
}

pub data ListedEstate {
  key id: Text,
  name: Text,
  executor: Text,
  is_executor: Bool,
  heir_count: Int,
  question_count: Int,
  held: Portion,
}

fn details_of(estate: Estate) -> EstateDetails {
  EstateDetails {
    name: estate.name(),
    died_on: estate.died_on,
    value: estate.value,
    currency: estate.currency,
  }
}

export query show(user: User, db: State, id: Text) -> ShownEstate {
  estate = access.estate_to_read(db, user.id, id)
  ShownEstate {
    id,
    revision: estate.revision,
    details: details_of(estate),
    executor: db.account(db.estates.get(id)?.owner else panic("it has just been read")).name,
    is_executor: db.is_executor(user.id, id),
    report: report.of(estate.family.deceased, estate.value),
  }
}

export query list(user: User, db: State) -> List<ListedEstate> {
  access.estate_ids(db, user.id).map(id => listed(show(user, db, id)))
}

fn listed(estate: ShownEstate) -> ListedEstate {
  ListedEstate {
    id: estate.id,
    name: estate.details.name,
    executor: estate.executor,
    is_executor: estate.is_executor,
    heir_count: estate.report.people.count(entry => entry.details.status == :living),
    question_count: estate.report.people.count(entry => entry.has_open_question),
    held: estate.report.held,
  }
}

export mutation open(edit db: State, edit tx: Tx, details: EstateDetails) -> Text {
  check_date(details.died_on, tx.now)
  EstateDetails { name, died_on, value, currency } = details
  add(edit db, edit tx, Estate { family: Family(name), died_on, value, currency })
}

export mutation open_sample(edit db: State, edit tx: Tx) -> Text {
  add(edit db, edit tx, Estate {
    family: sample.tree(),
    died_on: time.Date.parse("2026-11-14"),
    value: 486_000.00,
  })
}

fn add(edit db: State, edit tx: Tx, estate: Estate) -> Text {
  if db.estates.count_by(it => it.executor, tx.user_id) >= max_estates_each {
    fail calls.invalid("You can have up to {max_estates_each} estates. Delete one that's settled.")
  }

  id = tx.new_id()
  if db.estates.has(id) { panic("a new id isn't in use") }
  save(edit db, edit tx, id, estate)
  id
}

export mutation update(
  edit db: State,
  edit tx: Tx,
  id: Text,
  change: Edit<EstateDetails>,
) -> EstateDetails {
  var estate = access.estate_to_change(db, tx.user_id, id)
  details = change.over(details_of(estate))
  if details == details_of(estate) { return details }
  check_date(details.died_on, tx.now)
  estate.family.deceased.details.name = details.name
  (estate.died_on, estate.value, estate.currency) =
    (details.died_on, details.value, details.currency)
  save(edit db, edit tx, id, estate)
  details
}

export mutation delete(edit db: State, edit tx: Tx, id: Text, seen: Seen<Int>) {
  check_up_to_date(access.estate_to_change(db, tx.user_id, id), seen)
  db.estates.remove(id)
  _ = db.admissions.remove_range(:under(id))
}

pub fn save(edit db: State, edit tx: Tx, id: Str, estate: Estate) {
  revision = estate.revision + 1
  db.estates.put(id, Private(tx.user_id, Estate { ..estate, revision }))
}

pub fn check_up_to_date(estate: Estate, seen: Seen<Int>) {
  seen.check_unchanged(
    estate.revision,
    message: "This estate has changed since you saw it. Check it, and then try again.",
  )
}

// No time zone is more than 14 hours ahead of UTC.
fn check_date(died_on: time.Date?, now: Moment) {
  if died_on is some(day) and day > time.date(now + 14h) {
    fail calls.invalid("The date of death can't be in the future.", field: "died_on")
  }
}
