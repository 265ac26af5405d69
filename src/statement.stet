// An estate's *statement*: what each person is due, has been paid and is still owed. It's worked
// out afresh from the tree and the ledger, so no saved total can fall out of step with them. The
// page heads it "The account", but in the code an account is a user's.
import time
import ./family { Person }
import ./fraction
import ./guarantees { parts_for }
import ./inheritance { Allotment, division }
import ./ledger { Amount, LedgerEntry }
import ./report { Money }
import ./shares { as_allotment }
import ./state { Currency }
import ./statement_spec

pub data Balance { is_heir: Bool = false, due: Money = 0, paid: Money = 0 }

pub data Figures { due: Money = 0, paid: Money = 0, owed: Money = 0, overpaid: Money = 0 }

pub spec fn Balance.is_shown_by(self, shown: Figures) -> Bool {
  (shown.due, shown.paid) == (@due, @paid)
    and shown.owed.units == max(0, @due.units - @paid.units)
    and shown.overpaid.units == max(0, @paid.units - @due.units)
}

pub fn Balance.figures(self) -> Figures {
  Figures { due: @due, paid: @paid, owed: max(@due - @paid, 0), overpaid: max(@paid - @due, 0) }
}

// The balances are by person id. The heirs come first, and then anyone else whose Paid isn't zero.
pub data Statement { balances: Map<Int, Balance>, held: Money, in_hand: Money }

pub spec fn Statement.follows(
  self,
  allotments: [Allotment],
  value: Money,
  entries: [LedgerEntry],
) -> Bool {
  are_balances_of(@balances, allotments, value, entries)
    and @held.units == statement_spec.held(allotments, value)
    and @in_hand.units == statement_spec.in_hand(value, entries)
}

spec fn are_balances_of(
  balances: Map<Int, Balance>,
  allotments: [Allotment],
  value: Money,
  entries: [LedgerEntry],
) -> Bool {
  balances.values().sum(it => it.due.units) == parts_for(:inherited, allotments, value.units)
    and balances.values().sum(it => it.paid.units) == entries.sum(statement_spec.net)
    and every id: Int {
      balance = balances.get(id) else Balance {}
      balance.due.units == statement_spec.due(allotments, value, id)
        and balance.paid.units == statement_spec.paid(entries, id)
    }
}

spec fn marks_heirs(balances: Map<Int, Balance>, allotments: [Allotment]) -> Bool {
  (every _, balance in balances { balance.is_heir or balance.due == 0 }) and every id: Int {
    (balances.get(id)?.is_heir == true) == statement_spec.is_heir(allotments, id)
  }
}

pub fn Statement.new(deceased: Person, value: Money, entries: [LedgerEntry]) -> Statement {
  claim result.follows(division(deceased), value, entries)
  claim every id: Int {
    result.balances.has(id) == statement_spec.has_row(division(deceased), entries, id)
  }

  var statement = with_nothing_paid(deceased, value)
  for done, entry in entries {
    invariant statement.follows(division(deceased), value, entries[..done])
    invariant marks_heirs(statement.balances, division(deceased))

    statement.balances.get_or_insert(entry.person_id, Balance {}).paid += entry.net()
    statement.in_hand -= entry.net()
  }

  statement.balances.retain((_, balance) => balance.is_heir or balance.paid != 0)
  statement
}

fn with_nothing_paid(deceased: Person, value: Money) -> Statement {
  claim result.follows(division(deceased), value, [])
  claim marks_heirs(result.balances, division(deceased))

  all = shares.divide(deceased)
  var balances = Map<Int, Balance>(), held: Money = 0
  for done, share in all {
    invariant are_balances_of(balances, all[..done].map(as_allotment), value, [])
    invariant marks_heirs(balances, all[..done].map(as_allotment))
    invariant held.units == statement_spec.held(all[..done].map(as_allotment), value)

    amount = report.amount_for(fraction.one_in(share.one_in), value)
    match share.outcome {
      :inherited => {
        edit balance = balances.get_or_insert(share.person_id, Balance {})
        balance.is_heir = true
        balance.due += amount
      }
      :held => held += amount
      :without_heir | :passed_down => {}
    }
  }

  Statement { balances, held, in_hand: value }
}

pub fn Statement.figures_of(self, person_id: Int) -> Figures {
  (@balances.get(person_id) else Balance {}).figures()
}

pub fn Statement.totals(self) -> Figures {
  claim result.due.units == @balances.values().sum(it => it.due.units)
  claim result.paid.units == @balances.values().sum(it => it.paid.units)
  claim result.owed.units == @balances.values().sum(it => max(0, it.due.units - it.paid.units))
  claim result.overpaid.units == @balances.values().sum(it => max(0, it.paid.units - it.due.units))
  claim result.owed.units - result.overpaid.units == result.due.units - result.paid.units

  var totals = Figures {}
  for balance in @balances.values() {
    row = balance.figures()
    totals.due += row.due
    totals.paid += row.paid
    totals.owed += row.owed
    totals.overpaid += row.overpaid
  }

  totals
}

// How much can be paid out, in all, without touching what's held.
pub fn Statement.available(self) -> Money { max(@in_hand - @held, 0) }

// How much more it would take to pay all that's owed, and still have what's held.
pub fn Statement.shortfall(self) -> Money { max(@totals().owed + @held - @in_hand, 0) }

pub type Percent = Int where 1 <= it <= 100, "Enter a whole percentage from 1 to 100."

// What brings their Paid up to this percentage of their Due, rounded down to the cent.
fn Balance.top_up(self, percent: Percent) -> Money {
  max(Money.units(@due.units * percent / 100) - @paid, 0)
}

pub data Payout { person_id: Int, amount: Amount }

pub fn Payout.as_entry(self, currency: Currency, date: time.Date) -> LedgerEntry {
  LedgerEntry { person_id: @person_id, kind: :payment, amount: @amount, currency, date }
}

pub spec fn paid_out(payouts: [Payout], person_id: Int) -> Int {
  payouts.sum(it => if it.person_id == person_id { it.amount.units } else { 0 })
}

pub proof fn entries_pay_the_same(payouts: [Payout], currency: Currency, date: time.Date) {
  claim every id: Int {
    statement_spec.paid(payouts.map(it => it.as_entry(currency, date)), id) == paid_out(payouts, id)
  }
}

pub fn Statement.round(self, percent: Percent) -> List<Payout> {
  claim every id: Int {
    balance = @balances.get(id) else Balance {}
    paid_out(result, id) == max(0, balance.due.units * percent / 100 - balance.paid.units)
  }

  var payouts = List<Payout>()
  for person_id, balance in @balances {
    amount = Amount.of(balance.top_up(percent)) else continue
    payouts.push(Payout { person_id, amount })
  }

  payouts
}
