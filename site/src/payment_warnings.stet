// What the executor has to know before she pays anyone.
import ../../src/estates { ShownEstate }
import ../../src/shown_statement { ShownStatement }
import ./wording

pub view ShortfallWarning(estate: ShownEstate, statement: ShownStatement) {
  live amount = wording.money(estate, statement.shortfall)
  live needed = if statement.held > 0 { "owed and held" } else { "owed" }

  if statement.shortfall > 0 {
    <p class="alert danger" role="alert">
      "There is a shortfall of {@amount}: less is in hand than is {@needed}."
    </p>
  }
}

// Goes in any form that offers to record a payment.
pub view PaymentWarnings(estate: ShownEstate, statement: ShownStatement, payee_ids: [Int]) {
  live forebear_ids = Set.of(
    statement.rows.filter(row => payee_ids.has(row.person_id)).flat_map(row => row.paid_forebears)
  )

  for row in statement.rows if @forebear_ids.has(row.person_id) {
    <p class="alert warning" role="alert">
      "{row.name} was paid {wording.money(estate, row.figures.paid)}, and is marked as dead. "
      "Paying a descendant may pay that share twice."
    </p>
  }

  // This is last, so that it's in view beside the form's first field however many are named.
  <ShortfallWarning estate={estate} statement={statement}/>
}
