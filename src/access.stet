// Who may see and do what. Queries and mutations get their rows from these functions, and don't
// test the user themselves.
import calls
import server/private_rows
import ./family { Name }
import ./ledger { LedgerEntry }
import ./state { Admission, Estate, Event, Reference, State, Tip, contents }

// ## Who someone is to an estate

pub fn is_executor(db: State, user_id: Str, estate_id: Str) -> Bool {
  claim result == (db.estates.row(estate_id) is some(estate) and estate.owner == user_id)

  db.estates.read(estate_id, estate => estate.owner == user_id) == true
}

pub fn has_accepted(db: State, user_id: Str, estate_id: Str) -> Bool {
  claim result
    == (db.estates.row(estate_id) is not none
      and db.accounts.row(user_id) is some(own)
      and db.admissions.row((estate_id, own.email))?.is_accepted == true)

  own_admission(db, user_id, estate_id)?.is_accepted == true
}

// An invitation doesn't count while its executor is blocked.
pub fn is_invited(db: State, user_id: Str, estate_id: Str) -> Bool {
  claim result
    == (db.estates.row(estate_id) is some(estate)
      and db.accounts.row(user_id) is some(own)
      and db.admissions.row((estate_id, own.email))?.is_accepted == false
      and db.accounts.row(estate.owner) is some(executor)
      and db.blocks.row((user_id, executor.email)) is none)

  own_admission(db, user_id, estate_id)?.is_accepted == false
    and not db.blocks.has((user_id, db.account(db.executor_id(estate_id)).email))
}

fn own_admission(db: State, user_id: Str, estate_id: Str) -> Admission? {
  if not db.estates.has(estate_id) { return none }
  db.admissions.get((estate_id, (try db.accounts.get(user_id)).email))
}

// The claims on who can read an estate, here and on the queries, spell this out on purpose. That
// checks it: if they called it, a slip here would change them too.
pub fn may_read(db: State, user_id: Str, estate_id: Str) -> Bool {
  is_executor(db, user_id, estate_id) or has_accepted(db, user_id, estate_id)
}

// ## Refusals

// A stranger gets this too, so that they can't tell which estates exist.
pub const no_such_estate = "This estate doesn't exist, or its executor hasn't admitted you."

pub fn check_may_read(db: State, user_id: Str, estate_id: Str) {
  if not may_read(db, user_id, estate_id) { fail calls.not_found(no_such_estate) }
}

pub fn check_is_executor(db: State, user_id: Str, estate_id: Str) {
  check_may_read(db, user_id, estate_id)
  if not is_executor(db, user_id, estate_id) {
    fail calls.forbidden("Only the estate's executor can do that.")
  }
}

pub fn check_is_invited(db: State, user_id: Str, estate_id: Str) {
  if has_accepted(db, user_id, estate_id) {
    fail calls.not_found("You've already accepted that invitation.")
  }

  if not is_invited(db, user_id, estate_id) { fail calls.not_found(no_such_estate) }
}

// ## Rows

pub fn estate_to_read(db: State, user_id: Str, estate_id: Str) -> Estate {
  claim succeeds == (is_executor(db, user_id, estate_id) or has_accepted(db, user_id, estate_id))
  claim if succeeds { db.saved(estate_id) == result }

  check_may_read(db, user_id, estate_id)
  stored = db.estates.get(estate_id) else panic("a readable estate exists")
  stored.read(private_rows.read_as(stored.owner)) else panic("that's its owner")
}

pub fn estate_to_change(db: State, user_id: Str, estate_id: Str) -> Estate {
  claim succeeds == is_executor(db, user_id, estate_id)
  claim if succeeds { db.saved(estate_id) == result }

  check_is_executor(db, user_id, estate_id)
  estate_to_read(db, user_id, estate_id)
}

// This is all of a saved estate that someone may see before they accept.
pub fn name_for_invitee(db: State, user_id: Str, estate_id: Str) -> Name? {
  claim result
    == if is_invited(db, user_id, estate_id) { db.saved(estate_id)?.name() } else { none }

  if not is_invited(db, user_id, estate_id) { return none }
  try db.estates.read(estate_id, stored => stored.read(private_rows.read_as(stored.owner))?.name())
}

// Returns the ids of the estates that the user may read: their own and then the rest, newest first.
pub fn estate_ids(db: State, user_id: Str) -> List<Text> {
  claim every id: Text {
    if may_read(db, user_id, id) { result.has(id) }
  }

  own = db.estates.all_with_key(it => it.executor, user_id).keys()
  accepted = db.admissions.all_with_key(it => it.accepted, db.account(user_id).email).keys()
  own.reversed() + accepted.reversed().map(key => Text(key.0))
}

// Returns the ids of the estates that the user is invited to, with the newest invitation first.
pub fn invitation_ids(db: State, user_id: Str) -> List<Text> {
  claim every id: Text { result.has(id) == is_invited(db, user_id, id) }

  sent = db.admissions.all_by(it => it.invited).under(db.account(user_id).email).reversed().keys()
  sent.map(key => Text(key.0)).filter(id => is_invited(db, user_id, id))
}

// Returns the admissions by email address. Relatives aren't shown each other's.
pub fn admissions(db: State, user_id: Str, estate_id: Str) -> List<(Text, Admission)> {
  claim succeeds == is_executor(db, user_id, estate_id)
  claim if succeeds {
    every found in result { db.admissions.row((estate_id, found.0)) == found.1 }
  }

  check_is_executor(db, user_id, estate_id)
  db.admissions.all().under(estate_id).map(row => (Text(row.key().1), row.value()))
}

pub fn event(db: State, user_id: Str, estate_id: Str, revision: Int) -> Event {
  claim succeeds == (is_executor(db, user_id, estate_id) or has_accepted(db, user_id, estate_id))
  claim if succeeds { contents(db.history.row((estate_id, revision))) == result }

  check_may_read(db, user_id, estate_id)
  stored = db.history.get((estate_id, revision)) else panic("each revision has an event")
  stored.read(private_rows.read_as(stored.owner)) else panic("that's its owner")
}

// Returns the entries in the order that they were recorded, without their references.
pub fn entries(db: State, user_id: Str, estate_id: Str) -> List<LedgerEntry> {
  claim succeeds == (is_executor(db, user_id, estate_id) or has_accepted(db, user_id, estate_id))
  claim if succeeds { db.has_ledger(estate_id, result) }

  check_may_read(db, user_id, estate_id)
  List.filled_by(db.entries.count_under(estate_id), position => {
    stored = db.entries.get((estate_id, position)) else panic("a ledger has no gaps")
    stored.read(private_rows.read_as(stored.owner))?.entry else panic("that's its owner")
  })
}

// Returns none to anyone but the executor.
pub fn reference(db: State, user_id: Str, estate_id: Str, position: Int) -> Reference? {
  claim result
    == if is_executor(db, user_id, estate_id) {
      contents(db.entries.row((estate_id, position)))?.reference
    } else {
      none
    }

  if not is_executor(db, user_id, estate_id) { return none }
  stored = try db.entries.get((estate_id, position))
  stored.read(private_rows.read_as(stored.owner))?.reference
}

// Returns none unless this person was removed, and had an entry.
pub fn removed_name(db: State, user_id: Str, estate_id: Str, person_id: Int) -> Name? {
  claim succeeds == (is_executor(db, user_id, estate_id) or has_accepted(db, user_id, estate_id))
  claim if succeeds {
    contents(db.removed_names.row((estate_id, person_id))) == result
  }

  check_may_read(db, user_id, estate_id)
  stored = try db.removed_names.get((estate_id, person_id))
  stored.read(private_rows.read_as(stored.owner))
}

pub data FoundTip { id: Text, author_id: Text, tip: Tip }

// Whether this estate has such a tip, and the user is its executor or the relative who sent it.
pub spec fn may_read_tip(db: State, user_id: Str, estate_id: Str, id: Str) -> Bool {
  stored = db.tips.row((estate_id, id)) else return false
  is_executor(db, user_id, estate_id)
    or (has_accepted(db, user_id, estate_id) and stored.owner == user_id)
}

spec fn is_tip_of(db: State, estate_id: Str, found: FoundTip) -> Bool {
  stored = db.tips.row((estate_id, found.id))
  contents(stored) == found.tip and stored?.owner == found.author_id
}

// Returns none if there's no such tip, or if it's another relative's.
pub fn tip(db: State, user_id: Str, estate_id: Str, id: Str) -> FoundTip? {
  claim (succeeds and result is not none) == may_read_tip(db, user_id, estate_id, id)
  claim if succeeds and result is some(found) { found.id == id and is_tip_of(db, estate_id, found) }

  check_may_read(db, user_id, estate_id)
  stored = try db.tips.get((estate_id, id))
  if stored.owner != user_id and not is_executor(db, user_id, estate_id) { return none }
  FoundTip { id, author_id: stored.owner, tip: try stored.read(private_rows.read_as(stored.owner)) }
}

// Returns the tips that the user may read, oldest first.
pub fn tips(db: State, user_id: Str, estate_id: Str) -> List<FoundTip> {
  claim succeeds == may_read(db, user_id, estate_id)
  claim if succeeds {
    every found in result {
      may_read_tip(db, user_id, estate_id, found.id) and is_tip_of(db, estate_id, found)
    }
  }

  check_may_read(db, user_id, estate_id)
  db.tips.keys_in(:under(estate_id)).filter_map(key => tip(db, user_id, estate_id, key.1))
}
