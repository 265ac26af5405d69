import server/scenarios { TestClient }

// Returns each row, as in "Anna Hale (inherits): due 5.00, paid 2.00, owed 3.00".
pub fn rows_in(reader: TestClient, id: Str) -> List<Text> {
  account_in(reader, id).rows.map(row => "{row.name} ({row.reason.name}): {summary(row.figures)}")
}

pub fn totals_in(reader: TestClient, id: Str) -> Text {
  shown = account_in(reader, id)
  "{summary(shown.totals)}, held {shown.held}, in hand {shown.in_hand}"
}

pub fn account_in(reader: TestClient, id: Str) -> ShownAccount {
  reader.send(Server.books.account(id)) else panic("the estate has no value")
}

fn summary(figures: Figures) -> Text {
  var text: Text = "due {figures.due}, paid {figures.paid}"
  if figures.owed != 0 { text.add(", owed {figures.owed}") }
  if figures.overpaid != 0 { text.add(", overpaid {figures.overpaid}") }
  text
}

// Returns each entry, as in "void payment: Anna Hale 2.00 usd".
pub fn entries_in(reader: TestClient, id: Str) -> List<Text> {
  reader.send(Server.books.entries(id, true)).newest.map(shown => {
    LedgerEntry { kind, amount, currency, is_void, .. } = shown.entry
    "{if is_void { "void " } else { "" }}{kind.name}: {shown.name} {amount} {currency.name}"
  })
}
