// Reading an estate's statement, and listing and searching its entries. payments.stet changes them.
import server/backend { User }
import ./access
import ./labels { Labels }
import ./statement_spec
import ./family { Located }
import ./inheritance { Allotment, division }
import ./ledger { LedgerEntry }
import ./report { Money, Report }
import ./spelling { as_read }
import ./state { State }
import ./statement { Balance, Figures, Statement }

const usual_entry_count = 100

// Why someone is due what they are. Whoever is `waiting` is living, under a list of children that
// isn't confirmed.
pub type Reason = inherits | waiting | unknown | dead | set_aside | removed

pub data StatementRow {
  key person_id: Int,
  name: Text,
  reason: Reason,
  figures: Figures,
  paid_forebears: List<Int>,  // the ids of an heir's dead ancestors whose Paid isn't zero
}

pub data ShownStatement {
  revision: Int,
  rows: List<StatementRow>,
  totals: Figures,
  held: Money,
  in_hand: Money,
  shortfall: Money,
}

spec fn is_right(
  shown: ShownStatement,
  allotments: [Allotment],
  value: Money,
  all: [LedgerEntry],
) -> Bool {
  shown.in_hand.units == statement_spec.in_hand(value, all)
    and shown.held.units == statement_spec.held(allotments, value)
    and (every row in shown.rows {
      statement_spec.are_right(row.figures, allotments, value, all, row.person_id)
    })
    and every id: Int {
      (any row in shown.rows { row.person_id == id }) == statement_spec.has_row(allotments, all, id)
    }
}

spec fn totals_its_rows(shown: ShownStatement) -> Bool {
  shown.totals.due.units == shown.rows.sum(row => row.figures.due.units)
    and shown.totals.paid.units == shown.rows.sum(row => row.figures.paid.units)
    and shown.totals.owed.units == shown.rows.sum(row => row.figures.owed.units)
    and shown.totals.overpaid.units == shown.rows.sum(row => row.figures.overpaid.units)
}

// Whether the shortfall is just what it would take to pay every row, and still have what's held.
pub spec fn tells_shortfall(shown: ShownStatement) -> Bool {
  left = shown.in_hand.units - shown.rows.sum(row => row.figures.owed.units)
  shown.shortfall.units == max(0, shown.held.units - left)
}

spec fn loses_no_cent(shown: ShownStatement, shares: Report) -> Bool {
  shown.in_hand.units + shown.totals.overpaid.units
    == shown.totals.owed.units
      + shown.held.units
      + (shares.without_heir.amount?.units else 0)
      + (shares.left_by_rounding?.units else 0)
}

// Returns the statement, or none if the estate has no value. This has the page's word for it, since
// a query's name is its address.
export query account(user: User, db: State, id: Text) -> ShownStatement? {
  claim succeeds == (access.is_executor(db, user.id, id) or access.has_accepted(db, user.id, id))
  claim if succeeds and db.saved(id) is some(saved) { (result is none) == (saved.value is none) }
  claim if succeeds
      and result is some(shown)
      and db.saved(id) is some(saved)
      and saved.value is some(value) {
    shown.revision == saved.revision
      and is_right(shown, division(saved.family.deceased), value, access.entries(db, user.id, id))
  }

  claim if succeeds and result is some(shown) { totals_its_rows(shown) and tells_shortfall(shown) }
  claim if succeeds
      and result is some(shown)
      and db.has_sound_trees()
      and db.saved(id) is some(saved) {
    if report.of(saved.family.deceased, saved.value) returns shares { loses_no_cent(shown, shares) }
  }

  estate = access.estate_to_read(db, user.id, id)
  statement = Statement(estate.family.deceased, try estate.value, access.entries(db, user.id, id))
  totals = statement.totals()
  ShownStatement {
    revision: estate.revision,
    rows: rows_for(Labels(db, user.id, id, estate), statement.balances),
    totals,
    held: statement.held,
    in_hand: statement.in_hand,
    shortfall: max(totals.owed + statement.held - statement.in_hand, 0),
  }
}

fn rows_for(labels: Labels, balances: Map<Int, Balance>) -> List<StatementRow> {
  claim if access.may_read(labels.db, labels.user_id, labels.estate_id) { succeeds }
  claim if succeeds {
    result.size == balances.size and every at, row in result {
      row.person_id == balances.keys()[at] and balances.values()[at].is_shown_by(row.figures)
    }
  }

  claim if succeeds {
    every row in result {
      balances.get(row.person_id) is some(own) and own.is_shown_by(row.figures)
    }
  }

  claim every person_id: Int {
    if succeeds and balances.has(person_id) {
      any row in result { row.person_id == person_id }
    }
  }

  balances.map((person_id, balance) => StatementRow {
    person_id,
    name: labels.name(person_id),
    reason: if balance.is_heir {
      :inherits
    } else {
      why_nothing_is_due(labels.everyone, person_id)
    },
    figures: balance.figures(),
    paid_forebears: if balance.is_heir {
      paid_forebears(labels.everyone, balances, person_id)
    } else {
      []
    },
  })
}

// An heir's ancestors are all dead, so they have a balance only if their Paid isn't zero.
fn paid_forebears(
  everyone: Map<Int, Located>,
  balances: Map<Int, Balance>,
  heir_id: Int,
) -> List<Int> {
  var found = List<Int>(), person_id = heir_id
  while everyone.get(person_id)?.parent_id is some(parent_id) {
    if balances.has(parent_id) { found.push(parent_id) }
    person_id = parent_id
  }

  found.reversed()
}

fn why_nothing_is_due(everyone: Map<Int, Located>, person_id: Int) -> Reason {
  person = everyone.get(person_id) else return :removed
  if person.is_set_aside { return :set_aside }
  match person.status {
    :living => :waiting
    :unknown => :unknown
    :dead => :dead
  }
}

// A relative is sent no `reference`.
pub data ShownEntry { key position: Int, name: Text, entry: LedgerEntry, reference: Text? }

pub type Search = Text where it.char_count() <= 100, "Keep the search to 100 characters."

// `total` is that of every match, listed or not. It's none if nothing was searched for.
pub data EntryList { newest: List<ShownEntry>, more_count: Int, total: Money? }

// This doesn't ask how old an entry is, or whether it's void. For a relative, it doesn't depend on
// the reference.
spec fn is_match(
  db: State,
  user_id: Str,
  id: Str,
  everyone: Map<Int, Located>,
  position: Int,
  phrase: Str,
) -> Bool {
  if not (0 <= position <= Int.max_value()) { return false }  // A proof's Ints have no limit.
  recorded = state.contents(db.entries.row((id, position))) else return false
  name: Text = match everyone.get(recorded.entry.person_id) {
    some(person) => person.name
    none => state.contents(db.removed_names.row((id, recorded.entry.person_id))) else ""
  }

  phrase.is_empty()
    or as_read(name).contains(phrase)
    or (access.is_executor(db, user_id, id) and as_read(recorded.reference).contains(phrase))
}

spec fn matches(db: State, user_id: Str, id: Str, search: Str) -> [Int] {
  saved = db.saved(id) else return []
  (everyone, phrase) = (saved.family.deceased.everyone(), as_read(search))
  range_list(0, db.entries.count_in(:under(id)))
    .filter(it => is_match(db, user_id, id, everyone, it, phrase))
}

// Two spellings that count as one name among siblings find the same entries.
pub proof fn one_name_has_one_answer(db: State, user_id: Str, id: Str, name: Str, other: Str) {
  require as_read(name) == as_read(other)
  claim matches(db, user_id, id, name) == matches(db, user_id, id, other)
}

// Gives the entries that match, with the one that was recorded last first.
export query entries(
  user: User,
  db: State,
  id: Text,
  wants_all: Bool,
  search: Search = "",
) -> EntryList {
  claim succeeds == (access.is_executor(db, user.id, id) or access.has_accepted(db, user.id, id))
  claim if succeeds {
    every shown in result.newest {
      state.contents(db.entries.row((id, shown.position)))?.entry == shown.entry
        and (shown.reference is none or access.is_executor(db, user.id, id))
    }
  }

  claim if succeeds {
    wanted = matches(db, user.id, id, search)
    result.newest.size == (if wants_all { wanted.size } else { min(100, wanted.size) })
      and result.newest.size + result.more_count == wanted.size
      and every at, shown in result.newest { shown.position == wanted[wanted.size - 1 - at] }
  }

  claim if succeeds { (result.total is none) == as_read(search).is_empty() }

  claim if succeeds and result.total is some(sum) {
    recorded = access.entries(db, user.id, id)
    sum.units
      == matches(db, user.id, id, search).sum(position => statement_spec.net(recorded[position]))
  }

  // Whoever adds up a complete list by hand gets the total that's above it.
  claim if succeeds and result.more_count == 0 and result.total is some(sum) {
    sum.units == result.newest.sum(shown => statement_spec.net(shown.entry))
  }

  labels = Labels(db, user.id, id, access.estate_to_read(db, user.id, id))
  all = access.entries(db, user.id, id)
  phrase = as_read(search)
  found = positions_with(labels, all, phrase)
  start = if wants_all { 0 } else { max(0, found.size - usual_entry_count) }
  var newest = List<ShownEntry>()
  for at in reverse start..found.size {
    invariant newest.sum(shown => statement_spec.net(shown.entry))
      == found[found.size - newest.size..].sum(it => statement_spec.net(all[it]))

    position = found[at]
    entry = all[position]
    newest.push(ShownEntry {
      position,
      name: labels.name(entry.person_id),
      entry,
      reference: labels.reference(position),
    })
  }

  total = Money.units(found.sum(position => all[position].net().units))
  EntryList { newest, more_count: start, total: if phrase.is_empty() { none } else { total } }
}

spec fn is_match_in(labels: Labels, position: Int, phrase: Str) -> Bool {
  is_match(labels.db, labels.user_id, labels.estate_id, labels.everyone, position, phrase)
}

fn positions_with(labels: Labels, all: [LedgerEntry], phrase: Str) -> List<Int> {
  proved require access.may_read(labels.db, labels.user_id, labels.estate_id)
  proved require labels.db.has_ledger(labels.estate_id, all)
  claim succeeds and result == range_list(0, all.size).filter(it => is_match_in(labels, it, phrase))

  var found = List<Int>()
  for position, entry in all {
    invariant found == range_list(0, position).filter(it => is_match_in(labels, it, phrase))

    // A relative is given no reference here, or they could spell one out from what matches.
    is_found = phrase.is_empty()
      or has_phrase(labels.name(entry.person_id), phrase)
      or (labels.reference(position) is some(text) and has_phrase(text, phrase))
    prove is_found == is_match_in(labels, position, phrase)
    if is_found { found.push(position) }
  }

  found
}

fn has_phrase(text: Str, phrase: Str) -> Bool { as_read(text).contains(phrase) }
