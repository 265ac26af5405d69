// The payments and repayments, last recorded first.
import calls
import fields
import locale
import extra/data_table
import ../../src/entry_search { ShownEntry }
import ../../src/estates { ShownEstate }
import ../../src/payments
import ./confirm_button { ConfirmButton }
import ./wording

data Row {
  position: Int,
  name: Text,
  kinship: Text,
  kind: Text,
  date: Text,
  reference: Text,
  amount: Text,
  is_void: Bool,
}

Row is fields.Fields

fn row_for(estate: ShownEstate, shown: ShownEntry) -> Row {
  entry = shown.entry
  Row {
    position: shown.position,
    name: "{shown.name}",
    kinship: wording.kinship_if_in_tree(estate, entry.person_id),
    kind: if entry.kind == :payment { "Payment" } else { "Repayment" },
    date: locale.date(entry.date),
    reference: shown.reference else "",
    amount: wording.money_in(entry.currency, entry.amount),
    is_void: entry.is_void,
  }
}

pub view EntryTable(estate: ShownEstate, entries: [ShownEntry]) {
  live decision = calls.deciding_on(estate.revision)
  live rows = entries.map(shown => row_for(estate, shown))
  live columns = [
    data_table.column("name", "Who", sortable: false, cell_class: "wrap"),
    data_table.column("kind", "Entry", sortable: false),
    data_table.column("date", "Date", sortable: false),
    data_table.column(
      "reference",
      "Reference",
      sortable: false,
      hidden: not estate.is_executor,
      cell_class: "wrap",
    ),
    data_table.column("amount", "Amount", sortable: false, numeric: true, cell_class: "card-top"),
    data_table.Column {
      ..data_table.actions_column("Void", width: 80),
      hidden: not estate.is_executor,
    },
  ]

  // One page holds every row, so that a printout has them all.
  live query = data_table.Query { page_size: @rows.size }
  live table = data_table.table(@rows, row => "{row.position}", @columns, @query)

  <data_table.Table table={@table} label="Entries" class.with-buttons={estate.is_executor}>
    view cell(row, field) {
      match field {
        "name" => {
          <span class="name">{row.name}</span>
          if row.kinship != "" { <small class="muted">{row.kinship}</small> }
        }
        "kind" if row.is_void => <span class="badge">"Void {row.kind.lower_ascii()}"</span>
        "amount" if row.is_void => <s class="muted">{row.amount}</s>
        "actions" => if not row.is_void {
          voiding: Text = "Void {row.name}'s {row.kind.lower_ascii()} of {row.amount}"
          whose: Text = if row.kinship == "" { "" } else { "{row.kinship}. " }
          <ConfirmButton
            class="small"
            aria-label={voiding}
            question="{voiding}?"
            detail="{whose}The entry stays listed, but is in no total. This can't be undone."
            accept="Void it"
            is_destructive={true}
            on.accept={await Server.payments.void(estate.id, @decision.seen, row.position)}
          >
            "Void…"
          </ConfirmButton>
        }
        else => "{@table.cell_text(row, field)}"
      }
    }
  </data_table.Table>
}
