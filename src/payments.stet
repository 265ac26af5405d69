// Recording and voiding entries. Each mutation takes the estate's revision as the executor saw it,
// and makes the next one.
import calls { Seen }
import time
import server/backend { Tx, User }
import server/private_rows { Private }
import ./access
import ./books
import ./estates { check_up_to_date, save }
import ./ledger { Amount, LedgerEntry }
import ./money
import ./report { Money }
import ./state { Estate, Recorded, Reference, State }
import ./statement { Payout, Percent, Statement }

const max_entries = 5_000
const too_little_in_hand = "That would leave less in hand than is held."

export mutation pay(
  edit db: State,
  edit tx: Tx,
  id: Text,
  seen: Seen<Int>,
  person_id: Int,
  amount: Amount,
  date: time.Date,
  reference: Reference,
) {
  estate = access.estate_to_change(db, tx.user_id, id)
  check_up_to_date(estate, seen)
  check_entry_date(date, tx.now)
  account = account_of(estate, access.entries(db, tx.user_id, id))
  (name, currency) = (estate.family.person(person_id).details.name, estate.currency)
  owed = account.figures_of(person_id).owed
  most = min(owed, account.available())
  if amount > most {
    why: Text = if most == owed { "That's more than {name} is owed." } else { too_little_in_hand }
    fail calls.invalid(
      "{why} The most that can be paid is {money.written(most, currency)}.",
      field: "amount",
    )
  }

  payment = LedgerEntry { person_id, kind: :payment, amount, currency, date }
  event: Text = "Recorded {described(db, tx.user_id, id, estate, payment)}."
  record(edit db, edit tx, id, estate, [payment], reference, event)
}

pub data ShownPayout { key person_id: Int, name: Text, amount: Money }

// `revision` is what to give `pay_round`, which then records just these payments or none.
pub data RoundPreview { revision: Int, percent: Percent, payouts: List<ShownPayout>, total: Money }

export query preview_round(user: User, db: State, id: Text, percent: Percent) -> RoundPreview {
  estate = access.estate_to_change(db, user.id, id)
  payouts = round_for(estate, access.entries(db, user.id, id), percent)
  everyone = estate.family.deceased.everyone()
  RoundPreview {
    revision: estate.revision,
    percent,
    payouts: payouts.map(payout => ShownPayout {
      person_id: payout.person_id,
      name: books.latest_name(db, user.id, id, everyone, payout.person_id),
      amount: payout.amount,
    }),
    total: total_of(payouts),
  }
}

export mutation pay_round(
  edit db: State,
  edit tx: Tx,
  id: Text,
  seen: Seen<Int>,
  percent: Percent,
  date: time.Date,
  reference: Reference,
) {
  estate = access.estate_to_change(db, tx.user_id, id)
  check_up_to_date(estate, seen)
  check_entry_date(date, tx.now)
  payouts = round_for(estate, access.entries(db, tx.user_id, id), percent)
  payments = payouts.map(payout => LedgerEntry {
    person_id: payout.person_id,
    kind: :payment,
    amount: payout.amount,
    currency: estate.currency,
    date,
  })

  count = payouts.size.with_noun("payment", "payments")
  total = money.written(total_of(payouts), estate.currency)
  event: Text = "Recorded a round of {percent}%: {count}, {total} in all."
  record(edit db, edit tx, id, estate, payments, reference, event)
}

fn round_for(estate: Estate, entries: [LedgerEntry], percent: Percent) -> List<Payout> {
  account = account_of(estate, entries)
  payouts = account.round(percent)
  if payouts.is_empty() {
    fail calls.invalid("A round of {percent}% would pay nobody.")
  }

  if total_of(payouts) > account.available() {
    most = money.written(account.available(), estate.currency)
    fail calls.invalid("{too_little_in_hand} The most that can be paid is {most} in all.")
  }

  payouts
}

fn total_of(payouts: [Payout]) -> Money { Money.units(payouts.sum(payout => payout.amount.units)) }

export mutation repay(
  edit db: State,
  edit tx: Tx,
  id: Text,
  seen: Seen<Int>,
  person_id: Int,
  amount: Amount,
  date: time.Date,
  reference: Reference,
) {
  estate = access.estate_to_change(db, tx.user_id, id)
  check_up_to_date(estate, seen)
  check_entry_date(date, tx.now)
  paid = ledger.paid_to(access.entries(db, tx.user_id, id), person_id)
  if amount > paid {
    most = money.written(paid, estate.currency)
    fail calls.invalid("That's more than they've been paid, which is {most}.", field: "amount")
  }

  repayment = LedgerEntry { person_id, kind: :repayment, amount, currency: estate.currency, date }
  event: Text = "Recorded {described(db, tx.user_id, id, estate, repayment)}."
  record(edit db, edit tx, id, estate, [repayment], reference, event)
}

export mutation void(edit db: State, edit tx: Tx, id: Text, seen: Seen<Int>, position: Int) {
  estate = access.estate_to_change(db, tx.user_id, id)
  check_up_to_date(estate, seen)
  entries = access.entries(db, tx.user_id, id)
  entry = entries.get(position) else fail calls.not_found("There's no such entry.")
  if entry.is_void { return }
  if entry.net() > ledger.paid_to(entries, entry.person_id) {
    fail calls.invalid(
      "They would then have repaid more than they were paid. Void a repayment first."
    )
  }

  event: Text = "Voided {described(db, tx.user_id, id, estate, entry)}."
  reference = access.reference(db, tx.user_id, id, position) else panic("she's the executor")
  save(edit db, edit tx, id, estate, event)
  voided = Recorded { entry: LedgerEntry { ..entry, is_void: true }, reference }
  db.entries.put((id, position), Private(tx.user_id, voided))
}

fn described(db: State, user_id: Str, id: Str, estate: Estate, entry: LedgerEntry) -> Text {
  name = books.latest_name(db, user_id, id, estate.family.deceased.everyone(), entry.person_id)
  amount = money.written(entry.amount, entry.currency)
  match entry.kind {
    :payment => "a payment of {amount} to {name}"
    :repayment => "a repayment of {amount} from {name}"
  }
}

fn check_entry_date(date: time.Date, now: Moment) {
  if estates.is_in_future(date, now) {
    fail calls.invalid("The date can't be in the future.", field: "date")
  }
}

fn account_of(estate: Estate, entries: [LedgerEntry]) -> Statement {
  value =
    estate.value else fail calls.invalid("The estate needs a value before anyone can be paid.")
  statement.of(estate.family.deceased, value, entries)
}

// `event` goes in the history, which relatives read, so it mustn't have the reference.
fn record(
  edit db: State,
  edit tx: Tx,
  id: Str,
  estate: Estate,
  entries: [LedgerEntry],
  reference: Reference,
  event: Str,
) {
  start = db.entries.count_under(id)
  if start + entries.size > max_entries {
    fail calls.invalid(
      "An estate can have up to {max_entries.with_commas()} entries, including void ones."
    )
  }

  save(edit db, edit tx, id, estate, event, changes: entries.size)
  for at, entry in entries {
    db.entries.insert((id, start + at), Private(tx.user_id, Recorded { entry, reference }))
  }
}
