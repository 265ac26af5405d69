// Opening, reading, editing and deleting estates. interview.stet changes their trees.
import calls { Edit, Seen }
import time
import server/backend { Tx, User }
import server/private_rows { Private }
import ../share/direction { DirectionSafe }
import ./access
import ./account { Executor, as_executor }
import ./daily_limit
import ./event_wording
import ./family { Family, Name }
import ./ledger { LedgerEntry }
import ./naming { checked_and_trimmed }
import ./promises
import ./report { Portion, Report }
import ./sample
import ./state { Currency, Estate, Event, State, Value }

const max_estates_each = 100

pub data EstateDetails {
  name: Name,
  died_on: time.Date? = none,
  value: Value? = none,
  currency: Currency = :usd,
}

pub data ShownEstate {
  id: Text,
  revision: Int,
  details: EstateDetails,
  executor: Executor,
  is_executor: Bool,
  report: Report,
  tip_count: Int,
}

pub data ListedEstate {
  key id: Text,
  name: DirectionSafe,
  executor: Executor,
  is_executor: Bool,
  heir_count: Int,
  question_count: Int,
  held: Portion,
}

fn details_of(estate: Estate) -> EstateDetails {
  EstateDetails {
    name: estate.name(),
    died_on: estate.died_on,
    value: estate.value,
    currency: estate.currency,
  }
}

export query show(user: User, db: State, id: Text) -> ShownEstate {
  claim succeeds == (access.is_executor(db, user.id, id) or access.has_accepted(db, user.id, id))
  claim if succeeds {
    saved = access.estate_to_read(db, user.id, id)
    (result.id, result.revision, result.details) == (id, saved.revision, details_of(saved))
      and identical(result.report, report.of(saved.family.deceased, saved.value))
      and if db.has_sound_trees() {
        promises.are_kept(result.report, saved.family.deceased, saved.value)
      }
  }

  claim if succeeds and db.estates.row(id) is some(stored) {
    account.describes(db, result.executor, stored.owner)
  }

  estate = access.estate_to_read(db, user.id, id)
  ShownEstate {
    id,
    revision: estate.revision,
    details: details_of(estate),
    executor: as_executor(db, db.executor_id(id)),
    is_executor: access.is_executor(db, user.id, id),
    report: report.of(estate.family.deceased, estate.value),
    tip_count: access.tips(db, user.id, id).size,
  }
}

export query list(user: User, db: State) -> List<ListedEstate> {
  claim if succeeds {
    every estate in result {
      access.may_read(db, user.id, estate.id)
        and db.estates.row(estate.id) is some(stored)
        and account.describes(db, estate.executor, stored.owner)
    }
  }

  claim every id: Text {
    if succeeds and access.may_read(db, user.id, id) {
      any estate in result { estate.id == id }
    }
  }

  access.estate_ids(db, user.id).map(id => listed(show(user, db, id)))
}

fn listed(estate: ShownEstate) -> ListedEstate {
  ListedEstate {
    id: estate.id,
    name: DirectionSafe(estate.details.name),
    executor: estate.executor,
    is_executor: estate.is_executor,
    heir_count: estate.report.people.count(person => person.details.status == :living),
    question_count: estate.report.people.count(person => person.has_open_question),
    held: estate.report.held,
  }
}

export mutation open(edit db: State, edit tx: Tx, details: EstateDetails) -> Text {
  check_date(details.died_on, tx.now)
  EstateDetails { name, died_on, value, currency } = details
  add(edit db, edit tx, Estate {
    family: Family(checked_and_trimmed(name)),
    died_on,
    value,
    currency,
  })
}

export mutation open_sample(edit db: State, edit tx: Tx) -> Text {
  add(edit db, edit tx, Estate {
    family: sample.tree(),
    died_on: time.Date.parse("2026-11-14"),
    value: 486_000.00,
  })
}

fn add(edit db: State, edit tx: Tx, estate: Estate) -> Text {
  if db.estates.count_by(it => it.executor, tx.user_id) >= max_estates_each {
    fail calls.invalid("You can have up to {max_estates_each} estates. Delete one that's settled.")
  }

  id = tx.new_id()
  if db.estates.has(id) { panic("a new id isn't in use") }
  save(edit db, edit tx, id, estate, event_wording.opening(estate.name()))
  id
}

export mutation update(
  edit db: State,
  edit tx: Tx,
  id: Text,
  change: Edit<EstateDetails>,
) -> EstateDetails {
  claim if succeeds {
    (old db).saved(id) is some(was) and change.over(details_of(was)) succeeds
  }

  claim if succeeds { is_revised(old db, db, id) or identical(db, old db) }
  claim if succeeds and (old db).saved(id) is some(was) and db.saved(id) is some(now) {
    details_of(now) == result and family.keeps_facts(was.family.deceased, now.family.deceased)
  }

  claim if succeeds and (old db).saved(id) is some(was) and db.saved(id) is some(now) {
    if now.currency != was.currency or (now.value is none and was.value is not none) {
      every entry in access.entries(old db, tx.user_id, id) { entry.is_void }
    }
  }

  var estate = access.estate_to_change(db, tx.user_id, id)
  proof family.keeps_own_facts(estate.family.deceased)
  was = details_of(estate)
  var details = change.over(was)
  details.name = checked_and_trimmed(details.name, saved: was.name)
  if details == was { return details }
  check_date(details.died_on, tx.now)
  check_suits_entries(was, details, access.entries(db, tx.user_id, id))
  estate.family.rename_deceased(details.name)
  (estate.died_on, estate.value, estate.currency) =
    (details.died_on, details.value, details.currency)
  save(edit db, edit tx, id, estate, event_wording.new_details(was, details))
  details
}

fn check_suits_entries(was: EstateDetails, now: EstateDetails, entries: [LedgerEntry]) {
  if entries.all(entry => entry.is_void) { return }
  unless = "unless every payment and repayment is void"
  if now.value is none {
    fail calls.invalid("The value can't be cleared {unless}.", field: "value")
  }

  if now.currency != was.currency {
    fail calls.invalid("The currency can't be changed {unless}.", field: "currency")
  }
}

export mutation delete(edit db: State, edit tx: Tx, id: Text, seen: Seen<Int>) {
  claim if succeeds { (old db).saved(id)?.revision == seen.value }
  claim if succeeds {
    db.estates.row(id) is none and db.estates.differs_only_at(old db.estates, id)
  }

  check_up_to_date(access.estate_to_change(db, tx.user_id, id), seen)
  db.estates.remove(id)
  _ = db.admissions.remove_range(:under(id))
  _ = db.history.remove_range(:under(id))
  _ = db.tips.remove_range(:under(id))
  _ = db.entries.remove_range(:under(id))
  _ = db.removed_names.remove_range(:under(id))
}

// Whether this estate has changed and gone on to its next revision, and every other is as it was.
pub spec fn is_revised(before: State, after: State, id: Str) -> Bool {
  before.saved(id) is some(was)
    and after.saved(id) is some(now)
    and now.revision == was.revision + 1
    and now != Estate { ..was, revision: now.revision }
    and after.estates.differs_only_at(before.estates, id)
}

// `event` goes in the estate's history, and `changes` toward the daily limit.
pub fn save(edit db: State, edit tx: Tx, id: Str, estate: Estate, event: Str, changes: Size = 1) {
  claim if succeeds {
    db.saved(id) is some(now)
      and now.revision == estate.revision + 1
      and identical(now, Estate { ..estate, revision: now.revision })
      and db.estates.differs_only_at(old db.estates, id)
  }

  daily_limit.count_change(edit db, tx.user_id, tx.now, count: changes)
  revision = estate.revision + 1
  db.estates.put(id, Private(tx.user_id, Estate { ..estate, revision }))
  db.history.insert((id, revision), Private(tx.user_id, Event { at: tx.now, text: event }))
}

pub fn check_up_to_date(estate: Estate, seen: Seen<Int>) {
  seen.check_unchanged(
    estate.revision,
    message: "This estate has changed since you saw it. Check it, and then try again.",
  )
}

// No time zone is more than 14 hours ahead of UTC.
pub fn is_in_future(day: time.Date, now: Moment) -> Bool { day > time.date(now + 14h) }

fn check_date(died_on: time.Date?, now: Moment) {
  if died_on is some(day) and is_in_future(day, now) {
    fail calls.invalid("The date of death can't be in the future.", field: "died_on")
  }
}
