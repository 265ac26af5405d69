// A row for each person in the statement, and one for the totals.
import fields
import extra/data_table
import ../../src/estates { ShownEstate }
import ../../src/ledger { Kind }
import ../../src/shown_statement { ShownStatement, StatementRow }
import ../../src/statement { Figures }
import ./wording

// The totals have no `person_id`.
data Row {
  person_id: Int?,
  name: Text,
  about: Text,
  due: Text,
  paid: Text,
  owed: Text,
  overpaid: Text,
  is_paid: Bool,
  is_owed: Bool,
  is_overpaid: Bool,
}

Row is fields.Fields

fn row_for(estate: ShownEstate, person_id: Int?, name: Str, about: Str, figures: Figures) -> Row {
  Row {
    person_id,
    name,
    about,
    due: wording.money(estate, figures.due),
    paid: wording.money(estate, figures.paid),
    owed: wording.money(estate, figures.owed),
    overpaid: wording.money(estate, figures.overpaid),
    is_paid: figures.paid > 0,
    is_owed: figures.owed > 0,
    is_overpaid: figures.overpaid > 0,
  }
}

fn about(estate: ShownEstate, row: StatementRow) -> Text {
  match row.reason {
    :inherits => wording.kinship_if_in_tree(estate, row.person_id)
    :waiting => "Nothing is due until a list of children is confirmed"
    :unknown => "Not known to be living, so nothing is due"
    :dead => "Marked as dead, so nothing is due"
    :set_aside => "Set aside under someone who isn't marked as dead, so nothing is due"
    :removed => "Removed from the tree, so nothing is due"
  }
}

pub view StatementTable(estate: ShownEstate, statement: ShownStatement, on.choose: (Int, Kind)) {
  live rows = statement.rows.map(
    it => row_for(estate, it.person_id, "{it.name}", about(estate, it), it.figures)
  ) + [row_for(estate, none, "Total", "", statement.totals)]
  live columns = [
    data_table.column("name", "Who", sortable: false, cell_class: "wrap"),
    data_table.column("due", "Due", sortable: false, numeric: true),
    data_table.column("paid", "Paid", sortable: false, numeric: true),
    data_table.column("owed", "Owed", sortable: false, numeric: true),
    data_table.column("overpaid", "Overpaid", sortable: false, numeric: true),
    data_table.Column {
      ..data_table.actions_column("Record", width: 180),
      hidden: not estate.is_executor,
    },
  ]

  // One page holds every row, so that a printout has them all.
  live query = data_table.Query { page_size: @rows.size }
  live table = data_table.table(@rows, row => "{row.person_id else -1}", @columns, @query)

  <data_table.Table table={@table} label="Account" class.with-buttons={estate.is_executor}>
    view cell(row, field) {
      match field {
        "name" => {
          <b>{row.name}</b>
          if row.about != "" { <small class="muted">{row.about}</small> }
        }
        "overpaid" if row.is_overpaid => <b class="danger">{row.overpaid}</b>
        "actions" => if row.person_id is some(person_id) {
          if row.is_paid {
            <button
              class="ghost small"
              aria-label="Repayment from {row.name}"
              on.click={on.choose((person_id, :repayment))}
            >
              "Repayment"
            </button>
          }
          if row.is_owed {
            <button
              class="small"
              aria-label="Pay {row.name}"
              on.click={on.choose((person_id, :payment))}
            >
              "Pay"
            </button>
          }
        }
        else => <span class.total={row.person_id is none}>"{@table.cell_text(row, field)}"</span>
      }
    }
  </data_table.Table>
}
