// Recording and voiding entries. Each mutation takes the estate's revision as the executor saw it,
// and makes the next one.
import calls { Seen }
import time
import server/backend { Tx }
import server/private_rows { Private }
import ./access
import ./estates { check_up_to_date, save }
import ./ledger { Amount, LedgerEntry }
import ./money
import ./state { Estate, Recorded, Reference, State }
import ./statement { Statement }

const max_entries = 5_000

export mutation pay(
  edit db: State,
  edit tx: Tx,
  id: Text,
  seen: Seen<Int>,
  person_id: Int,
  amount: Amount,
  date: time.Date,
  reference: Reference,
) {
  estate = access.estate_to_change(db, tx.user_id, id)
  check_up_to_date(estate, seen)
  check_entry_date(date, tx.now)
  account = account_of(estate, access.entries(db, tx.user_id, id))
  (name, currency) = (estate.family.person(person_id).details.name, estate.currency)
  owed = account.figures_of(person_id).owed
  most = min(owed, account.available())
  if amount > most {
    why: Text = if most == owed { "That's more than {name} is owed." } else { too_little_in_hand }
    fail calls.invalid(
      "{why} The most that can be paid is {money.written(most, currency)}.",
      field: "amount",
    )
  }

  payment = LedgerEntry { person_id, kind: :payment, amount, currency, date }
  record(
    edit db,
    edit tx,
    id,
    estate,
    [payment],
    reference,
    "Paid {name} {money.written(amount, currency)}.",
  )
}

const too_little_in_hand = "That would leave less in hand than is held."

fn check_entry_date(date: time.Date, now: Moment) {
  if estates.is_in_future(date, now) {
    fail calls.invalid("The date can't be in the future.", field: "date")
  }
}

fn account_of(estate: Estate, entries: [LedgerEntry]) -> Statement {
  value =
    estate.value else fail calls.invalid("The estate needs a value before anyone can be paid.")
  statement.of(estate.family.deceased, value, entries)
}

// `description` goes in the history, which relatives read, so it mustn't have the reference.
fn record(
  edit db: State,
  edit tx: Tx,
  id: Str,
  estate: Estate,
  entries: [LedgerEntry],
  reference: Reference,
  description: Str,
) {
  start = db.entries.count_under(id)
  if start + entries.size > max_entries {
    fail calls.invalid(
      "An estate can have up to {max_entries.with_commas()} entries, including void ones."
    )
  }

  save(edit db, edit tx, id, estate, description)
  for at, entry in entries {
    db.entries.insert((id, start + at), Private(tx.user_id, Recorded { entry, reference }))
  }
}
