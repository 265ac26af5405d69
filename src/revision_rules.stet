// The rules on an estate's revisions, history and entries. Each group builds on those above it.
part of state

// ## Each revision has one event
// The first two rules pair a new revision with a new event, from either side, and the third keeps
// the earlier events. `has_whole_histories` needs all three, and `deletion_leaves_nothing` in
// rules.stet.

// A screen is known to be out of date by its revision, so no change may leave that as it was.
fn revisions_have_events(before: State, after: State, edit tx: saved_state.Tx) {
  holds = after.estates.all_changes(before.estates, (id, was, now) => {
    key = (id, revision_of(now))
    now is none
      or (is_next(revision_of(was), key.1)
        and after.history.has(key)
        and not before.history.has(key))
  })

  kept = tx.keeps_rule("every change to an estate is in its history", holds)
  proved require kept
}

fn events_have_revisions(before: State, after: State, edit tx: saved_state.Tx) {
  holds = after.history.all_changes(before.history, (key, was, _) => {
    was is not none
      or (is_next(revision_of(before.estates.get(key.0)), key.1)
        and revision_of(after.estates.get(key.0)) == key.1)
  })

  kept = tx.keeps_rule("an event is for the revision that's being saved", holds)
  proved require kept
}

fn history_only_grows(before: State, after: State, edit tx: saved_state.Tx) {
  holds = after.history.all_changes(before.history, (key, was, now) => {
    if was is none {
      access.is_executor(after, tx.user_id, key.0)
    } else {
      now is none and not after.estates.has(key.0)
    }
  })

  kept = tx.keeps_rule("an estate's history is never rewritten", holds)
  proved require kept
}

// Each estate has an event for every revision up to its latest, and there are no other events.
pub spec fn State.has_whole_histories(self) -> Bool {
  every key: (Text, Int) {
    latest = revision_of(@estates.row(key.0))
    latest >= 0 and (@history.row(key) is not none) == (1 <= key.1 <= latest)
  }
}

// ## Entries and removed names change only in a revision
// These don't ask who makes a change, or look for its event. A revision is the executor's by
// `only_executor_changes_estate` in permission_rules.stet, and has an event by
// `revisions_have_events`.

// This leaves an entry's removal to the next rule.
fn entries_have_revisions(before: State, after: State, edit tx: saved_state.Tx) {
  holds = after.entries.all_changes(before.entries, (key, _, now) => {
    now is none or has_new_revision(before, after, key.0)
  })

  kept = tx.keeps_rule("recording or voiding an entry makes a revision", holds)
  proved require kept
}

fn entries_are_only_voided(before: State, after: State, edit tx: saved_state.Tx) {
  holds = after.entries.all_changes(before.entries, (key, was, now) => match (was, now) {
    (none, _) => true
    (some(earlier), some(later)) => is_voiding(earlier, later)
    (some(_), none) => not after.estates.has(key.0)
  })

  kept = tx.keeps_rule("an entry can be voided, but not edited or removed", holds)
  proved require kept
}

fn removed_names_stay(before: State, after: State, edit tx: saved_state.Tx) {
  holds = after.removed_names.all_changes(before.removed_names, (key, _, now) => {
    if now is none { not after.estates.has(key.0) } else { has_new_revision(before, after, key.0) }
  })

  kept = tx.keeps_rule("a removed name is saved in a revision, and stays", holds)
  proved require kept
}

// ## No revision is empty

// This takes any change to an entry for a real one. By `entries_are_only_voided`, that's a new
// entry or a voiding.
fn revisions_change_something(before: State, after: State, edit tx: saved_state.Tx) {
  holds = after.estates.all_changes(before.estates, (id, was, now) => {
    has_changed(was, now)
      or after.entries.count_under(id) > before.entries.count_under(id)
      or not after.entries.all_changes(before.entries, (key, _, _) => key.0 != id)
  })

  kept = tx.keeps_rule("each revision changes something", holds)
  proved require kept
}

// ## What the rules ask of a row

// An estate that doesn't exist has had no revisions.
fn revision_of(stored: Private<Estate>?) -> Int { saved_revision(stored else return 0) }

fn saved_revision(estate: Private<Estate>) -> Int {
  estate.read(private_rows.read_as(estate.owner))?.revision else panic("that's its owner")
}

// A round asks this for each of its payments, so it doesn't copy the tree.
fn State.revision(self, id: Str) -> Int? {
  claim result == if @estates.row(id) is none { none } else { some(revision_of(@estates.row(id))) }

  @estates.read(id, estate => saved_revision(estate))
}

fn has_new_revision(before: State, after: State, id: Str) -> Bool {
  after.revision(id) is some(latest) and before.revision(id) != latest
}

// Whether an estate has changed in anything but its revision.
fn has_changed(was: Private<Estate>?, now: Private<Estate>?) -> Bool {
  (some(old_row), some(new_row)) = (was, now) else return true
  earlier = old_row.read(private_rows.read_as(old_row.owner)) else panic("that's its owner")
  later = new_row.read(private_rows.read_as(new_row.owner)) else panic("that's its owner")
  later != Estate { ..earlier, revision: later.revision }
}

// Whether an entry has been voided, and is otherwise as it was.
pub fn is_voiding(was: Private<Recorded>, now: Private<Recorded>) -> Bool {
  earlier = was.read(private_rows.read_as(was.owner)) else panic("that's its owner")
  later = now.read(private_rows.read_as(now.owner)) else panic("that's its owner")
  later == Recorded { ..earlier, entry: LedgerEntry { ..earlier.entry, is_void: true } }
}

fn is_next(earlier: Int, later: Int) -> Bool { earlier.checked_add(1) == later }
