// Finds the entries that match a search, and lists and totals them. `is_match` restates the search
// on purpose, and books.entries is proved to follow it.
import ../share/direction { DirectionSafe }
import ./access
import ./family { Located }
import ./labels { Labels }
import ./ledger { LedgerEntry }
import ./report { Money }
import ./spelling { as_read }
import ./state { State }
import ./statement_spec

const usual_entry_count = 100

// A relative is sent no `reference`.
pub data ShownEntry { key position: Int, name: DirectionSafe, entry: LedgerEntry, reference: Text? }

pub type Search = Text where it.char_count() <= 100, "Keep the search to 100 characters."

// `total` is that of every match, listed or not. It's none if nothing was searched for.
pub data EntryList { newest: List<ShownEntry>, more_count: Int, total: Money? }

// This doesn't ask how old an entry is, or whether it's void. For a relative, it doesn't depend on
// the reference.
spec fn is_match(
  db: State,
  user_id: Str,
  id: Str,
  everyone: Map<Int, Located>,
  position: Int,
  phrase: Str,
) -> Bool {
  if not (0 <= position <= Int.max_value()) { return false }  // A proof's Ints have no limit.
  recorded = state.contents(db.entries.row((id, position))) else return false
  name: Text = match everyone.get(recorded.entry.person_id) {
    some(person) => person.name
    none => state.contents(db.removed_names.row((id, recorded.entry.person_id))) else ""
  }

  phrase.is_empty()
    or as_read(name).contains(phrase)
    or (access.is_executor(db, user_id, id) and as_read(recorded.reference).contains(phrase))
}

pub spec fn matches(db: State, user_id: Str, id: Str, search: Str) -> [Int] {
  saved = db.saved(id) else return []
  (everyone, phrase) = (saved.family.deceased.everyone(), as_read(search))
  range_list(0, db.entries.count_in(:under(id)))
    .filter(it => is_match(db, user_id, id, everyone, it, phrase))
}

// Two spellings that count as one name among siblings find the same entries.
pub proof fn one_name_has_one_answer(db: State, user_id: Str, id: Str, name: Str, other: Str) {
  require as_read(name) == as_read(other)
  claim matches(db, user_id, id, name) == matches(db, user_id, id, other)
}

spec fn is_match_in(labels: Labels, position: Int, phrase: Str) -> Bool {
  is_match(labels.db, labels.user_id, labels.estate_id, labels.everyone, position, phrase)
}

spec fn is_readable_ledger(labels: Labels, all: [LedgerEntry]) -> Bool {
  access.may_read(labels.db, labels.user_id, labels.estate_id)
    and labels.db.has_ledger(labels.estate_id, all)
}

pub fn list(labels: Labels, all: [LedgerEntry], wants_all: Bool, search: Search) -> EntryList {
  proved require is_readable_ledger(labels, all)

  phrase = as_read(search)
  found = positions_with(labels, all, phrase)
  start = if wants_all { 0 } else { max(0, found.size - usual_entry_count) }
  var newest = List<ShownEntry>()
  for at in reverse start..found.size {
    invariant newest.sum(shown => statement_spec.net(shown.entry))
      == found[found.size - newest.size..].sum(it => statement_spec.net(all[it]))

    position = found[at]
    entry = all[position]
    newest.push(ShownEntry {
      position,
      name: DirectionSafe(labels.name(entry.person_id)),
      entry,
      reference: labels.reference(position),
    })
  }

  total = Money.units(found.sum(position => all[position].net().units))
  EntryList { newest, more_count: start, total: if phrase.is_empty() { none } else { total } }
}

fn positions_with(labels: Labels, all: [LedgerEntry], phrase: Str) -> List<Int> {
  proved require is_readable_ledger(labels, all)
  claim succeeds and result == range_list(0, all.size).filter(it => is_match_in(labels, it, phrase))

  var found = List<Int>()
  for position, entry in all {
    invariant found == range_list(0, position).filter(it => is_match_in(labels, it, phrase))

    // A relative is given no reference here, or they could spell one out from what matches.
    is_found = phrase.is_empty()
      or has_phrase(labels.name(entry.person_id), phrase)
      or (labels.reference(position) is some(text) and has_phrase(text, phrase))
    prove is_found == is_match_in(labels, position, phrase)
    if is_found { found.push(position) }
  }

  found
}

fn has_phrase(text: Str, phrase: Str) -> Bool { as_read(text).contains(phrase) }
