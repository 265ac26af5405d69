// A row for each place where part of the estate ends up.
import fields
import extra/data_table
import ../../src/estates { ShownEstate }
import ../../src/report { ShownPerson }
import ./explanation
import ./lineage
import ./wording

data Row {
  id: Int,
  name: Text,
  relation: Text,
  reason: Text,
  outlook: Text,
  tone: Tone,
  fraction: Text,
  percent: F64,
  amount: Text,
}

Row is fields.Fields

type Tone = settled | provisional | held

fn row_for(estate: ShownEstate, person: ShownPerson) -> Row? {
  portion = try person.portion
  (tone, outlook) = outlook_for(person)
  Row {
    id: person.id,
    name: wording.recipient(person),
    relation: relation_for(estate, person),
    reason: explanation.in_brief(estate, person),
    outlook,
    tone,
    fraction: wording.short_fraction(portion.fraction),
    percent: portion.percent,
    amount: portion.amount.map(it => wording.money(estate, it)) else "",
  }
}

// Children whose list isn't confirmed have no row of their own, so they're named in their parent's.
fn relation_for(estate: ShownEstate, person: ShownPerson) -> Text {
  if person.details.status != :dead { return wording.relation(person) }
  if person.standing == :without_heir { return "No descendant is living" }
  names = lineage.children(estate, person).map(child => wording.name_of(child))
  if names.is_empty() { "None listed so far" } else { "So far: {names.join(", ")}" }
}

fn outlook_for(person: ShownPerson) -> (Tone, Text) {
  if person.standing == :held { return (:held, "Held") }
  most = person.at_most else return (:settled, "Settled")
  (:provisional, "May rise to {wording.short_fraction(most).lower_ascii()}")
}

pub view SharesTable(estate: ShownEstate) {
  live rows = lineage.recipients(estate).filter_map(person => row_for(estate, person))
  live columns = [
    data_table.column("name", "Who", cell_class: "wrap"),
    data_table.column("reason", "Why", sortable: false, cell_class: "wrap"),
    data_table.column("outlook", "Standing"),
    data_table.column("percent", "Share", cell_class: "card-top"),
    data_table.column(
      "amount",
      "Amount",
      sortable: false,
      hidden: estate.details.value is none,
      numeric: true,
    ),
  ]

  // One page holds the largest tree, so that a printout has every share.
  var query = data_table.Query { page_size: 1_000 }
  live table =
    data_table.table(@rows, row => "{row.id}", @columns, @query, on.query: @query = value)

  <data_table.Table table={@table} label="Shares">
    view cell(row, field) {
      match field {
        "name" => {
          <a class="row-link" href="/estates/{estate.id}?person={row.id}">{row.name}</a>
          <small class="muted">{row.relation}</small>
        }
        "outlook" => <span
          class="badge"
          class.success={row.tone == :settled}
          class.warning={row.tone == :held}
        >
          {row.outlook}
        </span>
        "percent" => <b class="fraction">{row.fraction}</b>
        else => "{@table.cell_text(row, field)}"
      }
    }
  </data_table.Table>
}
