// Reading an estate's account and its entries. payments.stet changes them.
import server/backend { User }
import ./access
import ./family { Located }
import ./ledger { LedgerEntry }
import ./report { Money }
import ./state { State }
import ./statement { Figures }

const usual_entry_count = 100

// Why someone is due what they are. Whoever is `waiting` is living, under a list of children that
// isn't confirmed.
pub type Reason = inherits | waiting | unknown | dead | set_aside | removed

pub data AccountRow { key person_id: Int, name: Text, reason: Reason, figures: Figures }

pub data ShownAccount {
  revision: Int,
  rows: List<AccountRow>,
  totals: Figures,
  held: Money,
  in_hand: Money,
}

// Returns none if the estate has no value.
export query account(user: User, db: State, id: Text) -> ShownAccount? {
  claim succeeds == (db.is_executor(user.id, id) or db.has_accepted(user.id, id))

  estate = access.estate_to_read(db, user.id, id)
  current = statement.of(estate.family.deceased, try estate.value, access.entries(db, user.id, id))
  everyone = estate.family.deceased.everyone()
  var rows = List<AccountRow>()
  for person_id, balance in current.balances {
    if not balance.is_heir and balance.paid == 0 { continue }
    rows.push(AccountRow {
      person_id,
      name: latest_name(db, user.id, id, everyone, person_id),
      reason: if balance.is_heir { :inherits } else { why_nothing_is_due(everyone, person_id) },
      figures: balance.figures(),
    })
  }

  ShownAccount {
    revision: estate.revision,
    rows,
    totals: current.totals(),
    held: current.held,
    in_hand: current.in_hand,
  }
}

fn why_nothing_is_due(everyone: Map<Int, Located>, person_id: Int) -> Reason {
  person = everyone.get(person_id) else return :removed
  if person.is_set_aside { return :set_aside }
  match person.status {
    :living => :waiting
    :unknown => :unknown
    :dead => :dead
  }
}

// Someone who has been removed keeps the name that they last had.
pub fn latest_name(
  db: State,
  user_id: Str,
  id: Str,
  everyone: Map<Int, Located>,
  person_id: Int,
) -> Text {
  if everyone.get(person_id) is some(person) { return person.name }
  access.removed_name(db, user_id, id, person_id) else panic("whoever has an entry has a name")
}

// A relative is sent no `reference`.
pub data ShownEntry { key position: Int, name: Text, entry: LedgerEntry, reference: Text? }

pub data EntryList { newest: List<ShownEntry>, more_count: Int }

// Gives the entry that was recorded last first.
export query entries(user: User, db: State, id: Text, wants_all: Bool) -> EntryList {
  claim succeeds == (db.is_executor(user.id, id) or db.has_accepted(user.id, id))

  everyone = access.estate_to_read(db, user.id, id).family.deceased.everyone()
  all = access.entries(db, user.id, id)
  start = if wants_all { 0 } else { max(0, all.size - usual_entry_count) }
  var newest = List<ShownEntry>()
  for position in reverse start..all.size {
    entry = all[position]
    newest.push(ShownEntry {
      position,
      name: latest_name(db, user.id, id, everyone, entry.person_id),
      entry,
      reference: access.reference(db, user.id, id, position),
    })
  }

  EntryList { newest, more_count: start }
}
