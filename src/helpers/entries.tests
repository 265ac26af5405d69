// Recording an estate's entries, and reading them back. As in tree.tests, a helper whose name ends
// in "ing" returns a call at the current revision, and doesn't send it.
import calls { ExportCall }
import time
import server/scenarios { TestClient }
import ../books
import ../ledger { Amount, LedgerEntry }
import ../payments
import ../shown_statement { ShownStatement }
import ../state { Reference }
import ../statement { Figures, Percent }
import ./tree { seen_now }

const usual_date = "2026-12-01"

pub fn day(written: Str = usual_date) -> time.Date {
  time.Date.parse(written) else panic("not a date")
}

pub fn paying(
  executor: TestClient,
  id: Str,
  person_id: Int,
  amount: Amount,
  date: Str = usual_date,
  reference: Reference = "",
) -> ExportCall<()> {
  Server.payments.pay(id, seen_now(executor, id), person_id, amount, day(written: date), reference)
}

pub fn repaying(
  executor: TestClient,
  id: Str,
  person_id: Int,
  amount: Amount,
  date: Str = usual_date,
  reference: Reference = "",
) -> ExportCall<()> {
  Server.payments.repay(
    id,
    seen_now(executor, id),
    person_id,
    amount,
    day(written: date),
    reference,
  )
}

pub fn paying_round(
  executor: TestClient,
  id: Str,
  percent: Percent,
  date: Str = usual_date,
  reference: Reference = "",
) -> ExportCall<()> {
  Server.payments.pay_round(id, seen_now(executor, id), percent, day(written: date), reference)
}

pub fn voiding(executor: TestClient, id: Str, position: Int) -> ExportCall<()> {
  Server.payments.void(id, seen_now(executor, id), position)
}

pub fn statement_in(reader: TestClient, id: Str) -> ShownStatement {
  reader.send(Server.books.account(id)) else panic("the estate has no value")
}

// Returns each row, as in "Anna Hale (inherits): due 5.00, paid 2.00, owed 3.00".
pub fn rows_in(reader: TestClient, id: Str) -> List<Text> {
  statement_in(reader, id).rows.map(row => "{row.name} ({row.reason.name}): {summary(row.figures)}")
}

pub fn totals_in(reader: TestClient, id: Str) -> Text {
  shown = statement_in(reader, id)
  "{summary(shown.totals)}, held {shown.held}, in hand {shown.in_hand}"
}

fn summary(figures: Figures) -> Text {
  var text: Text = "due {figures.due}, paid {figures.paid}"
  if figures.owed != 0 { text.add(", owed {figures.owed}") }
  if figures.overpaid != 0 { text.add(", overpaid {figures.overpaid}") }
  text
}

// Returns each entry, as in "void payment: Anna Hale 2.00 usd".
pub fn entries_in(reader: TestClient, id: Str) -> List<Text> {
  reader.send(Server.books.entries(id, true)).newest.map(shown => {
    LedgerEntry { kind, amount, currency, is_void, .. } = shown.entry
    "{if is_void { "void " } else { "" }}{kind.name}: {shown.name} {amount} {currency.name}"
  })
}
