// An estate's account: what each person is due, has been paid and is still owed. It's worked out
// afresh from the tree and the ledger, so no saved total can fall out of step with them.
import ./family { Person }
import ./fraction
import ./ledger { Amount, LedgerEntry }
import ./report { Money }
import ./shares

pub data Balance { is_heir: Bool = false, due: Money = 0, paid: Money = 0 }

pub data Figures { due: Money = 0, paid: Money = 0, owed: Money = 0, overpaid: Money = 0 }

pub fn Balance.figures(self) -> Figures {
  Figures { due: @due, paid: @paid, owed: max(@due - @paid, 0), overpaid: max(@paid - @due, 0) }
}

// The balances are by person id. The heirs come first, and then anyone else who has an entry.
pub data Statement { balances: Map<Int, Balance>, held: Money, in_hand: Money }

pub fn of(deceased: Person, value: Money, entries: [LedgerEntry]) -> Statement {
  var statement = with_nothing_paid(deceased, value)
  for entry in entries {
    statement.balances.get_or_insert(entry.person_id, Balance {}).paid += entry.net()
    statement.in_hand -= entry.net()
  }

  statement
}

fn with_nothing_paid(deceased: Person, value: Money) -> Statement {
  var balances = Map<Int, Balance>(), held: Money = 0
  for share in shares.divide(deceased) {
    amount = report.amount_for(fraction.one_in(share.one_in), value)
    match share.outcome {
      :inherited => {
        edit balance = balances.get_or_insert(share.person_id, Balance { is_heir: true })
        balance.due += amount
      }
      :held => held += amount
      :without_heir | :passed_down => {}
    }
  }

  Statement { balances, held, in_hand: value }
}

pub fn Statement.figures_of(self, person_id: Int) -> Figures {
  (@balances.get(person_id) else Balance {}).figures()
}

pub fn Statement.totals(self) -> Figures {
  var totals = Figures {}
  for balance in @balances.values() {
    row = balance.figures()
    totals.due += row.due
    totals.paid += row.paid
    totals.owed += row.owed
    totals.overpaid += row.overpaid
  }

  totals
}

// How much can be paid out, in all, without touching what's held.
pub fn Statement.available(self) -> Money { max(@in_hand - @held, 0) }

pub type Percent = Int where 1 <= it <= 100, "Enter a whole percentage from 1 to 100."

// What brings their Paid up to this percentage of their Due, rounded down to the cent.
fn Balance.top_up(self, percent: Percent) -> Money {
  max(Money.units(@due.units * percent / 100) - @paid, 0)
}

pub data Payout { person_id: Int, amount: Amount }

pub fn Statement.round(self, percent: Percent) -> List<Payout> {
  var payouts = List<Payout>()
  for person_id, balance in @balances {
    amount = Amount.of(balance.top_up(percent)) else continue
    payouts.push(Payout { person_id, amount })
  }

  payouts
}
