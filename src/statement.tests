import time
import ./helpers/hales
import ./ledger { Kind }
import ./sample

fn entry(kind: Kind, person_id: Int, amount: Amount, is_void: Bool = false) -> LedgerEntry {
  date = time.date(Moment.epoch())
  LedgerEntry { person_id, kind, amount, currency: :usd, date, is_void }
}

test "with nothing paid, each heir is owed their share, rounded down" {
  statement = Statement(sample.tree().deceased, 1_000.00, [])
  expect statement.balances.values().map(it => it.figures().owed) == [333.33, 111.11, 55.55, 55.55]
  expect statement.totals() == Figures { due: 555.54, owed: 555.54 }
  expect statement.held == 444.44
    and statement.in_hand == 1_000.00
    and statement.available() == 555.56
  expect statement.shortfall() == 0
}

test "Paid is payments less repayments, and one person's excess doesn't offset what another is owed" {
  statement = Statement(sample.tree().deceased, 900.00, [
    entry(:payment, hales.anna, 1_000.00),
    entry(:repayment, hales.anna, 50.00),
    entry(:repayment, hales.anna, 7.00, is_void: true),
    entry(:payment, hales.lily, 20.00),
    entry(:payment, hales.noah, 3.00, is_void: true),
    entry(:payment, hales.peter, 1.00),
  ])

  expect statement.figures_of(hales.anna) == Figures { due: 100, paid: 950, overpaid: 850 }
  expect statement.figures_of(hales.lily) == Figures { due: 50, paid: 20, owed: 30 }
  expect statement.figures_of(hales.peter) == Figures { paid: 1, overpaid: 1 }
  expect statement.figures_of(hales.robert) == Figures {}
  expect statement.totals() == Figures { due: 500, paid: 971, owed: 380, overpaid: 851 }
  expect statement.held == 400.00 and statement.in_hand == -71.00 and statement.available() == 0
  expect statement.shortfall() == 851.00
}
