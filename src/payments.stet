// Recording and voiding entries. Each mutation takes the estate's revision as the executor saw it,
// and makes the next one.
import calls { Seen }
import time
import server/backend { Tx, User }
import server/private_rows { Private }
import server/store
import ../share/direction { DirectionSafe, direction_safe }
import ./access
import ./books
import ./estates { check_up_to_date, save }
import ./event_wording
import ./inheritance { division }
import ./labels { Labels }
import ./ledger { Amount, LedgerEntry }
import ./money
import ./report { Money }
import ./shown_statement { ShownStatement }
import ./state { Currency, Estate, Recorded, Reference, State }
import ./statement { Payout, Percent, Statement }
import ./statement_spec

const max_entries = 5_000

spec fn is_up_to_date_and_keeps_shares(
  before: State,
  after: State,
  id: Str,
  seen: Seen<Int>,
) -> Bool {
  before.saved(id) is some(was)
    and after.saved(id) is some(now)
    and was.revision == seen.value
    and now == Estate { ..was, revision: now.revision }
    and after.estates.differs_only_at(before.estates, id)
}

// Whether nobody is overpaid, or more so, and what's held is still in hand.
spec fn does_no_harm(estate: Estate, was: [LedgerEntry], now: [LedgerEntry]) -> Bool {
  value = estate.value else return false
  allotments = division(estate.family.deceased)
  statement_spec.in_hand(value, now) >= statement_spec.held(allotments, value)
    and every person_id: Int {
      statement_spec.overpaid(allotments, value, now, person_id)
        <= statement_spec.overpaid(allotments, value, was, person_id)
    }
}

// Makes the checks that come before any new entry.
fn estate_to_record_in(db: State, tx: Tx, id: Str, seen: Seen<Int>, date: time.Date) -> Estate {
  estate = access.estate_to_change(db, tx.user_id, id)
  check_up_to_date(estate, seen)
  if estates.is_in_future(date, tx.now) {
    fail calls.invalid("The date can't be in the future.", field: "date")
  }

  estate
}

export mutation pay(
  edit db: State,
  edit tx: Tx,
  id: Text,
  seen: Seen<Int>,
  person_id: Int,
  amount: Amount,
  date: time.Date,
  reference: Reference,
) {
  claim if succeeds { is_up_to_date_and_keeps_shares(old db, db, id, seen) }
  claim if succeeds and (old db).saved(id) is some(saved) {
    was = access.entries(old db, tx.user_id, id)
    now = was + [LedgerEntry { person_id, kind: :payment, amount, currency: saved.currency, date }]
    db.has_ledger(id, now) and does_no_harm(saved, was, now)
  }

  estate = estate_to_record_in(db, tx, id, seen, date)
  statement = statement_of(estate, access.entries(db, tx.user_id, id))
  (name, currency) = (estate.family.person(person_id).details.name, estate.currency)
  owed = statement.figures_of(person_id).owed
  most = min(owed, statement.available())
  if amount > most {
    why: Text = if most == owed {
      "That's more than {direction_safe(name)} is owed."
    } else {
      too_little_in_hand(statement)
    }

    fail calls.invalid("{why} {most_payable(most, currency)}.", field: "amount")
  }

  payment = LedgerEntry { person_id, kind: :payment, amount, currency, date }
  event = event_wording.recording(payment, name)
  record(edit db, edit tx, id, estate, [payment], reference, event)
}

fn too_little_in_hand(statement: Statement) -> Text {
  if statement.held == 0 { return "Too little is in hand." }
  "That would leave less in hand than is held."
}

fn most_payable(most: Money, currency: Currency) -> Text {
  "The most that can be paid is {money.written(most, currency)}"
}

pub data ShownPayout { key person_id: Int, name: DirectionSafe, amount: Money }

pub data RoundPreview {
  revision: Int,  // Given this, `pay_round` records just these payments or none.
  percent: Percent,
  payouts: List<ShownPayout>,
  total: Money,

  // The statement at that revision. The screen's may be older, and so lack a warning.
  account: ShownStatement,
}

export query preview_round(user: User, db: State, id: Text, percent: Percent) -> RoundPreview {
  claim if succeeds {
    saved = access.estate_to_change(db, user.id, id)
    round = round_for(saved, access.entries(db, user.id, id), percent)
    result.revision == saved.revision
      and result.payouts.size == round.size
      and every at, shown in result.payouts {
        shown.person_id == round[at].person_id and shown.amount == round[at].amount
      }
  }

  claim if succeeds {
    identical(books.account(user, db, id), some(result.account))
      and result.account.revision == result.revision
      and shown_statement.tells_shortfall(result.account)
  }

  estate = access.estate_to_change(db, user.id, id)
  payouts = round_for(estate, access.entries(db, user.id, id), percent)
  labels = Labels(db, user.id, id, estate)
  RoundPreview {
    revision: estate.revision,
    percent,
    payouts: payouts.map(payout => ShownPayout {
      person_id: payout.person_id,
      name: DirectionSafe(labels.name(payout.person_id)),
      amount: payout.amount,
    }),
    total: total_of(payouts),
    account: books.account(user, db, id) else panic("a round needs a value"),
  }
}

export mutation pay_round(
  edit db: State,
  edit tx: Tx,
  id: Text,
  seen: Seen<Int>,
  percent: Percent,
  date: time.Date,
  reference: Reference,
) {
  claim if succeeds { is_up_to_date_and_keeps_shares(old db, db, id, seen) }
  claim if succeeds and (old db).saved(id) is some(saved) {
    was = access.entries(old db, tx.user_id, id)
    now = was + round_for(saved, was, percent).map(it => it.as_entry(saved.currency, date))
    db.has_ledger(id, now) and does_no_harm(saved, was, now)
  }

  estate = estate_to_record_in(db, tx, id, seen, date)
  entries = access.entries(db, tx.user_id, id)
  payouts = round_for(estate, entries, percent)
  payments = payouts.map(payout => payout.as_entry(estate.currency, date))
  proof statement.entries_pay_the_same(payouts, estate.currency, date)
  prove does_no_harm(estate, entries, entries + payments)
  event = event_wording.round(percent, payouts.size, total_of(payouts), estate.currency)
  record(edit db, edit tx, id, estate, payments, reference, event)
}

fn round_for(estate: Estate, entries: [LedgerEntry], percent: Percent) -> List<Payout> {
  claim if succeeds {
    value: Money = estate.value else 0
    allotments = division(estate.family.deceased)
    estate.value is not none
      and result.size > 0
      and statement_spec.in_hand(value, entries) - result.sum(it => it.amount.units)
        >= statement_spec.held(allotments, value)
      and every person_id: Int {
        target = statement_spec.due(allotments, value, person_id) * percent / 100
        statement.paid_out(result, person_id)
          == max(0, target - statement_spec.paid(entries, person_id))
      }
  }

  claim if succeeds and estate.value is some(value) {
    every id: Int {
      statement.paid_out(result, id)
        <= statement_spec.owed(division(estate.family.deceased), value, entries, id)
    }
  }

  statement = statement_of(estate, entries)
  payouts = statement.round(percent)
  if payouts.is_empty() {
    fail calls.invalid("A round of {percent}% would pay nobody.")
  }

  if total_of(payouts) > statement.available() {
    most = most_payable(statement.available(), estate.currency)
    fail calls.invalid("{too_little_in_hand(statement)} {most} in all.")
  }

  payouts
}

fn total_of(payouts: [Payout]) -> Money { Money.units(payouts.sum(payout => payout.amount.units)) }

export mutation repay(
  edit db: State,
  edit tx: Tx,
  id: Text,
  seen: Seen<Int>,
  person_id: Int,
  amount: Amount,
  date: time.Date,
  reference: Reference,
) {
  claim if succeeds { is_up_to_date_and_keeps_shares(old db, db, id, seen) }
  claim if succeeds and (old db).saved(id) is some(saved) {
    now = access.entries(old db, tx.user_id, id)
      + [LedgerEntry { person_id, kind: :repayment, amount, currency: saved.currency, date }]
    db.has_ledger(id, now) and statement_spec.paid(now, person_id) >= 0
  }

  estate = estate_to_record_in(db, tx, id, seen, date)
  paid = ledger.paid_to(access.entries(db, tx.user_id, id), person_id)
  if amount > paid {
    most = money.written(paid, estate.currency)
    fail calls.invalid("That's more than they've been paid, which is {most}.", field: "amount")
  }

  repayment = LedgerEntry { person_id, kind: :repayment, amount, currency: estate.currency, date }
  event = event_wording.recording(repayment, Labels(db, tx.user_id, id, estate).name(person_id))
  record(edit db, edit tx, id, estate, [repayment], reference, event)
}

export mutation void(edit db: State, edit tx: Tx, id: Text, seen: Seen<Int>, position: Int) {
  claim if succeeds { is_up_to_date_and_keeps_shares(old db, db, id, seen) }
  claim if succeeds {
    was = access.entries(old db, tx.user_id, id)
    now = was.with_item_at(position, LedgerEntry { ..was[position], is_void: true })
    db.has_ledger(id, now)
      and if was[position].is_void {
        identical(db, old db)
      } else {
        statement_spec.paid(now, was[position].person_id) >= 0
      }
  }

  estate = access.estate_to_change(db, tx.user_id, id)
  check_up_to_date(estate, seen)
  entries = access.entries(db, tx.user_id, id)
  entry = entries.get(position) else fail calls.not_found("There's no such entry.")
  if entry.is_void { return }
  if entry.net() > ledger.paid_to(entries, entry.person_id) {
    fail calls.invalid(
      "They would then have repaid more than they were paid. Void a repayment first."
    )
  }

  event = event_wording.voiding(entry, Labels(db, tx.user_id, id, estate).name(entry.person_id))
  reference = access.reference(db, tx.user_id, id, position) else panic("she's the executor")
  save(edit db, edit tx, id, estate, event)
  voided = Recorded { entry: LedgerEntry { ..entry, is_void: true }, reference }
  db.entries.put((id, position), Private(tx.user_id, voided))
  prove (old db).entries.row((id, position)) is some(was)
    and db.entries.row((id, position)) is some(now)
    and state.is_voiding(was, now)
}

fn statement_of(estate: Estate, entries: [LedgerEntry]) -> Statement {
  value =
    estate.value else fail calls.invalid("The estate needs a value before anyone can be paid.")
  Statement(estate.family.deceased, value, entries)
}

// `event` goes in the history, which relatives read, so it mustn't have the reference.
fn record(
  edit db: State,
  edit tx: Tx,
  id: Str,
  estate: Estate,
  entries: [LedgerEntry],
  reference: Reference,
  event: Str,
) {
  claim every was: List<LedgerEntry> {
    if succeeds and (old db).has_ledger(id, was) { db.has_ledger(id, was + entries) }
  }

  if db.entries.count_under(id) + entries.size > max_entries {
    fail calls.invalid(
      "An estate can have up to {max_entries.with_commas()} entries, including void ones."
    )
  }

  save(edit db, edit tx, id, estate, event, changes: entries.size)
  append(edit db.entries, id, entries.map(entry => Private(tx.user_id, Recorded {
    entry,
    reference,
  })))
}

fn append(
  edit saved: store.Table<(Text, Int), Private<Recorded>>,
  id: Str,
  rows: [Private<Recorded>],
) {
  spec end = (old saved).count_in(:under(id))
  claim saved.count_in(:under(id)) == end + rows.size
  claim every key: (Text, Int) {
    if key.0 == id and end <= key.1 < end + rows.size {
      (old saved).row(key) is none and saved.row(key) == rows[key.1 - end]
    } else {
      identical(saved.row(key), (old saved).row(key))
    }
  }

  start = saved.count_under(id)
  for done, row in rows {
    invariant saved.count_in(:under(id)) == start + done
    invariant every key: (Text, Int) {
      if key.0 == id and start <= key.1 < start + done {
        (old saved).row(key) is none and saved.row(key) == rows[key.1 - start]
      } else {
        identical(saved.row(key), (old saved).row(key))
      }
    }

    saved.insert((id, start + done), row)
  }
}
