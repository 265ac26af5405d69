// An estate's *ledger* is its entries, in the order that they were recorded.
import time
import ./report { Money }
import ./state { Currency }
import ./statement_spec

pub type Amount = Money where it >= 0.01, "Enter an amount above zero."

pub type Kind = payment | repayment

// An estate's currency can change once all of its entries are void, so each keeps its own.
pub data LedgerEntry {
  person_id: Int,
  kind: Kind,
  amount: Amount,
  currency: Currency,
  date: time.Date,
  is_void: Bool = false,
}

// What this adds to its person's Paid.
pub fn LedgerEntry.net(self) -> Money {
  if @is_void { return 0 }
  if @kind == :payment { @amount } else { -@amount }
}

pub fn paid_to(entries: [LedgerEntry], person_id: Int) -> Money {
  claim result.units == statement_spec.paid(entries, person_id)

  var paid: Money = 0
  for entry in entries {
    if entry.person_id == person_id { paid += entry.net() }
  }

  paid
}
