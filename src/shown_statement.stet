// A statement as the page is sent it, with each row's name and the reason for its Due.
import ../share/direction { DirectionSafe }
import ./access
import ./family { Located }
import ./inheritance { Allotment }
import ./labels { Labels }
import ./ledger { LedgerEntry }
import ./report { Money, Report }
import ./statement { Balance, Figures, Statement }
import ./statement_spec

// Why someone is due what they are. Whoever is `waiting` is living, under a list of children that
// isn't confirmed.
pub type Reason = inherits | waiting | unknown | dead | set_aside | removed

pub data StatementRow {
  key person_id: Int,
  name: DirectionSafe,
  reason: Reason,
  figures: Figures,
  paid_forebears: List<Int>,  // the ids of an heir's dead ancestors whose Paid isn't zero
}

pub data ShownStatement {
  revision: Int,
  rows: List<StatementRow>,
  totals: Figures,
  held: Money,
  in_hand: Money,
  shortfall: Money,
}

pub spec fn is_right(
  shown: ShownStatement,
  allotments: [Allotment],
  value: Money,
  all: [LedgerEntry],
) -> Bool {
  shown.in_hand.units == statement_spec.in_hand(value, all)
    and shown.held.units == statement_spec.held(allotments, value)
    and (every row in shown.rows {
      statement_spec.are_right(row.figures, allotments, value, all, row.person_id)
    })
    and every id: Int {
      (any row in shown.rows { row.person_id == id }) == statement_spec.has_row(allotments, all, id)
    }
}

pub spec fn totals_its_rows(shown: ShownStatement) -> Bool {
  shown.totals.due.units == shown.rows.sum(row => row.figures.due.units)
    and shown.totals.paid.units == shown.rows.sum(row => row.figures.paid.units)
    and shown.totals.owed.units == shown.rows.sum(row => row.figures.owed.units)
    and shown.totals.overpaid.units == shown.rows.sum(row => row.figures.overpaid.units)
}

// Whether the shortfall is just what it would take to pay every row, and still have what's held.
pub spec fn tells_shortfall(shown: ShownStatement) -> Bool {
  left = shown.in_hand.units - shown.rows.sum(row => row.figures.owed.units)
  shown.shortfall.units == max(0, shown.held.units - left)
}

pub spec fn loses_no_cent(shown: ShownStatement, shares: Report) -> Bool {
  shown.in_hand.units + shown.totals.overpaid.units
    == shown.totals.owed.units
      + shown.held.units
      + (shares.without_heir.amount?.units else 0)
      + (shares.left_by_rounding?.units else 0)
}

pub fn ShownStatement.new(statement: Statement, revision: Int, labels: Labels) -> ShownStatement {
  ShownStatement {
    revision,
    rows: rows_for(labels, statement.balances),
    totals: statement.totals(),
    held: statement.held,
    in_hand: statement.in_hand,
    shortfall: statement.shortfall(),
  }
}

fn rows_for(labels: Labels, balances: Map<Int, Balance>) -> List<StatementRow> {
  claim if access.may_read(labels.db, labels.user_id, labels.estate_id) { succeeds }
  claim if succeeds {
    result.size == balances.size and every at, row in result {
      row.person_id == balances.keys()[at] and balances.values()[at].is_shown_by(row.figures)
    }
  }

  claim if succeeds {
    every row in result {
      balances.get(row.person_id) is some(own) and own.is_shown_by(row.figures)
    }
  }

  claim every person_id: Int {
    if succeeds and balances.has(person_id) {
      any row in result { row.person_id == person_id }
    }
  }

  balances.map((person_id, balance) => StatementRow {
    person_id,
    name: DirectionSafe(labels.name(person_id)),
    reason: if balance.is_heir {
      :inherits
    } else {
      why_nothing_is_due(labels.everyone, person_id)
    },
    figures: balance.figures(),
    paid_forebears: if balance.is_heir {
      paid_forebears(labels.everyone, balances, person_id)
    } else {
      []
    },
  })
}

// An heir's ancestors are all dead, so they have a balance only if their Paid isn't zero.
fn paid_forebears(
  everyone: Map<Int, Located>,
  balances: Map<Int, Balance>,
  heir_id: Int,
) -> List<Int> {
  var found = List<Int>(), person_id = heir_id
  while everyone.get(person_id)?.parent_id is some(parent_id) {
    if balances.has(parent_id) { found.push(parent_id) }
    person_id = parent_id
  }

  found.reversed()
}

fn why_nothing_is_due(everyone: Map<Int, Located>, person_id: Int) -> Reason {
  person = everyone.get(person_id) else return :removed
  if person.is_set_aside { return :set_aside }
  match person.status {
    :living => :waiting
    :unknown => :unknown
    :dead => :dead
  }
}
