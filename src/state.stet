// What the server saves, and the rules that every change has to follow.
import time
import server/members
import server/private_rows { Private }
import server/saved_state
import server/store
import ./access
import ./family { Family, Name }
import ./ledger { LedgerEntry }
import ./report { Money }

pub type Value = Money
  where 0.01 <= it <= 999_999_999_999.99, "Enter an amount above zero and under a trillion."

pub type Currency = usd | eur | gbp | cad | aud | nzd | chf | inr

pub data Estate {
  family: Family,
  died_on: time.Date? = none,
  value: Value? = none,
  currency: Currency = :usd,
  revision: Int = 0,  // This goes up by one each time the estate is saved.
}

pub fn Estate.name(self) -> Name { @family.deceased.details.name }

pub data EstateIndexes { executor: store.Index<Text> }

pub EstateIndexes is store.Indexes<Text, Private<Estate>> {
  fn add_keys(edit self, _id: Text, estate: Private<Estate>) { @executor.add(estate.owner) }
}

// `email` is in lower case, and its owner has shown that it's theirs.
pub data Account { name: Name, email: Text }

// `name` is what the executor calls the relative. Until they accept, this is only an *invitation*.
pub data Admission { name: Name, at: Moment, is_accepted: Bool }

// A default would also open the earlier admissions, but would let in anyone for whom it's
// forgotten.
pub Admission is store.Row {
  version = 2
  fn upgrade(take old: AdmissionV1) -> Admission {
    Admission { name: old.name, at: old.at, is_accepted: true }
  }
}

data AdmissionV1 { name: Name, at: Moment }
pub AdmissionV1 is store.Row

pub data AdmissionIndexes {
  accepted: store.Index<Text>,           // by email address
  invited: store.Index<(Text, Moment)>,  // by email address and when each was sent
}

pub AdmissionIndexes is store.Indexes<(Text, Text), Admission> {
  fn add_keys(edit self, key: (Text, Text), admission: Admission) {
    if admission.is_accepted { @accepted.add(key.1) } else { @invited.add((key.1, admission.at)) }
  }
}

// `name` is the blocked executor's.
pub data Block { name: Name }

pub data Event { at: Moment, text: Text }

pub type TipText = Text
  where not it.is_blank() and it.char_count() <= 1_000,
    "Say what you know, in up to 1,000 characters."

// `about` is a name, so that the tip still makes sense if that person is removed from the tree.
// Tips from an earlier release have no `person_id`.
pub data Tip { about: Name, text: TipText, at: Moment, person_id: Int? = none }

pub data TipIndexes { author: store.Index<(Text, Text)> }  // by estate id and user id

pub TipIndexes is store.Indexes<(Text, Text), Private<Tip>> {
  fn add_keys(edit self, key: (Text, Text), tip: Private<Tip>) { @author.add((key.0, tip.owner)) }
}

pub type Reference = Text where it.char_count() <= 100, "Keep the reference to 100 characters."

// The reference is kept apart, so that what's worked out from the entries can't give it away.
pub data Recorded { entry: LedgerEntry, reference: Reference }

// This keeps one account from filling the server in a rush. It's enough to open the largest estate,
// answer and annotate all of it, and admit all of its relatives, nearly twice over.
pub const max_daily_changes = 5_000

// How many changes a user made on the last day, in UTC, that they made any.
pub data Tally { day: time.Date, changes: Int }

pub type State {
  pub accounts: store.Table<Text, Account> = store.Table(),  // by user id
  pub tallies: store.Table<Text, Tally> = store.Table(),     // by user id

  // These are by id, and each one's owner is its executor.
  pub estates: store.Table<Text, Private<Estate>, store.InMemory, EstateIndexes> = store.Table(),

  // These are by estate id and email address.
  pub admissions: store.Table<(Text, Text), Admission, store.InMemory, AdmissionIndexes> =
    store.Table(),

  // These are by user id and the address of an executor whom that user has blocked. They're apart
  // from the admissions, so that nothing which she can read depends on them.
  pub blocks: store.Table<(Text, Text), Block> = store.Table(),

  // These are by estate id and the revision that each made.
  pub history: store.Table<(Text, Int), Private<Event>> = store.Table(),

  // These are by estate id and their own id, and each one's owner is its author.
  pub tips: store.Table<(Text, Text), Private<Tip>, store.InMemory, TipIndexes> = store.Table(),

  // These are by estate id and their position in its ledger, from 0.
  pub entries: store.Table<(Text, Int), Private<Recorded>> = store.Table(),

  // These are by estate id and person id, for those who had an entry when they were removed.
  pub removed_names: store.Table<(Text, Int), Private<Name>> = store.Table(),
}

pub State is store.Tables

pub fn State.account(self, user_id: Str) -> Account {
  @accounts.get(user_id) else panic("joining saves an account")
}

// `read` doesn't copy the estate's tree, as `get` would.
pub fn State.executor_id(self, estate_id: Str) -> Text {
  @estates.read(estate_id, estate => copy estate.owner) else panic("the estate exists")
}

pub fn State.changes_on(self, user_id: Str, day: time.Date) -> Int {
  if @tallies.get(user_id) is some(tally) and tally.day == day { tally.changes } else { 0 }
}

// Claims can look inside any row, since they never run.
pub spec fn contents<T: Copy>(stored: Private<T>?) -> T? {
  row = try stored
  row.read(private_rows.read_as(row.owner))
}

pub spec fn State.saved(self, id: Str) -> Estate? { contents(@estates.row(id)) }

pub spec fn State.has_ledger(self, id: Str, entries: [LedgerEntry]) -> Bool {
  entries.size == @entries.count_in(:under(id))
    and every position, entry in entries { contents(@entries.row((id, position)))?.entry == entry }
}

// An estate that doesn't exist has had no revisions.
fn revision_of(stored: Private<Estate>?) -> Int { saved_revision(stored else return 0) }

fn saved_revision(estate: Private<Estate>) -> Int {
  estate.read(private_rows.read_as(estate.owner))?.revision else panic("that's its owner")
}

// A round asks this for each of its payments, so it doesn't copy the tree.
fn State.revision(self, id: Str) -> Int? {
  claim result == if @estates.row(id) is none { none } else { some(revision_of(@estates.row(id))) }

  @estates.read(id, estate => saved_revision(estate))
}

fn has_new_revision(before: State, after: State, id: Str) -> Bool {
  after.revision(id) is some(latest) and before.revision(id) != latest
}

fn has_sound_tree(stored: Private<Estate>?) -> Bool {
  claim result == if contents(stored) is some(saved) { family.is_sound(saved.family) }

  row = stored else return true
  estate = row.read(private_rows.read_as(row.owner)) else panic("that's its owner")
  estate.family.passes_inspection()
}

// Whether an estate has changed in anything but its revision.
fn has_changed(was: Private<Estate>?, now: Private<Estate>?) -> Bool {
  (some(old_row), some(new_row)) = (was, now) else return true
  earlier = old_row.read(private_rows.read_as(old_row.owner)) else panic("that's its owner")
  later = new_row.read(private_rows.read_as(new_row.owner)) else panic("that's its owner")
  later != Estate { ..earlier, revision: later.revision }
}

// Whether an entry has been voided, and is otherwise as it was.
pub fn is_voiding(was: Private<Recorded>, now: Private<Recorded>) -> Bool {
  earlier = was.read(private_rows.read_as(was.owner)) else panic("that's its owner")
  later = now.read(private_rows.read_as(now.owner)) else panic("that's its owner")
  later == Recorded { ..earlier, entry: LedgerEntry { ..earlier.entry, is_void: true } }
}

fn is_next(earlier: Int, later: Int) -> Bool { earlier.checked_add(1) == later }

// Each estate has an event for every revision up to its latest, and there are no other events.
pub spec fn State.has_whole_histories(self) -> Bool {
  every key: (Text, Int) {
    latest = revision_of(@estates.row(key.0))
    latest >= 0 and (@history.row(key) is not none) == (1 <= key.1 <= latest)
  }
}

pub spec fn State.has_sound_trees(self) -> Bool {
  every id: Text {
    if @saved(id) is some(estate) { family.is_sound(estate.family) }
  }
}

// Whether nobody but this user has come to be able to read an estate that was already there. An
// admission knows a person by their address, so this does too.
spec fn lets_in_nobody_else(before: State, after: State, user_id: Str) -> Bool {
  every reader_id: Text, id: Text {
    if after.accounts.row(reader_id)?.email != after.accounts.row(user_id)?.email
        and before.estates.row(id) is not none
        and access.may_read(after, reader_id, id) {
      access.may_read(before, reader_id, id)
    }
  }
}

pub proof fn a_new_server_is_in_order() {
  claim State {}.has_whole_histories() and State {}.has_sound_trees()
}

pub const database = saved_state.Database<State>.new()

// Users sign in with an email address that they've shown is theirs. Their session is in a cookie.
pub const store_options: saved_state.Options = saved_state.Options {
  members: members.Options { token_transport: :cookie, names: :confirmed_emails },

  // A mutation's reply is kept in memory for a day, even if nothing was changed.
  max_idempotency_keys_per_caller: 2 * max_daily_changes,
}

pub State is saved_state.Stored {
  keeps_members = true
  keeps_jobs = true

  // This runs after every change. If a rule is broken, nothing is saved.
  fn rules(before: State, after: State, edit tx: saved_state.Tx) {
    State {
      accounts,
      tallies,
      estates,
      admissions,
      blocks,
      history,
      tips,
      entries,
      removed_names,
    } = after

    // An admission goes by an account's address, so whoever could edit one could let themselves in.
    only_joining =
      accounts.all_changes(before.accounts, (id, was, _) => was is none and id == tx.user_id)
    tx.guard_rule("an account is made by its owner, and never changes", only_joining)

    only_own_estates = estates.all_old_rows(before.estates, estate => estate.owner == tx.user_id)
      and estates.all_new_values(before.estates, estate => estate.owner, id => id == tx.user_id)
    kept_estates = tx.keeps_rule("only its executor can change an estate", only_own_estates)
    proved require kept_estates

    own_address = accounts.get(tx.user_id)?.email
    only_executor_admits = admissions.all_changes(before.admissions, (key, was, now) => {
      is_answer = now is none or now == was.map(it => Admission { ..it, is_accepted: true })
      (key.1 == own_address and is_answer) or access.is_executor(before, tx.user_id, key.0)
    })

    kept_admissions =
      tx.keeps_rule("only the executor admits or removes a relative", only_executor_admits)
    proved require kept_admissions

    only_invitee_accepts = admissions.all_changes(before.admissions, (key, was, now) => {
      now?.is_accepted != true or was?.is_accepted == true or key.1 == own_address
    })

    kept_consent = tx.keeps_rule("nobody accepts for anyone else", only_invitee_accepts)
    proved require kept_consent

    only_own_blocks = blocks.all_changes(before.blocks, (key, _, _) => key.0 == tx.user_id)
    kept_blocks = tx.keeps_rule("nobody blocks or unblocks for anyone else", only_own_blocks)
    proved require kept_blocks

    // A screen is known to be out of date by its revision, so no change may leave that as it was.
    is_recorded = estates.all_changes(before.estates, (id, was, now) => {
      key = (id, revision_of(now))
      now is none
        or (is_next(revision_of(was), key.1) and history.has(key) and not before.history.has(key))
    })

    kept_record = tx.keeps_rule("every change to an estate is in its history", is_recorded)
    proved require kept_record

    only_grows = history.all_changes(before.history, (key, was, now) => {
      if was is none {
        access.is_executor(after, tx.user_id, key.0)
      } else {
        now is none and not estates.has(key.0)
      }
    })

    kept_history = tx.keeps_rule("an estate's history is never rewritten", only_grows)
    proved require kept_history

    only_real_changes = history.all_changes(before.history, (key, was, _) => {
      was is not none
        or (is_next(revision_of(before.estates.get(key.0)), key.1)
          and revision_of(estates.get(key.0)) == key.1)
    })

    kept_events =
      tx.keeps_rule("an event is for the revision that's being saved", only_real_changes)
    proved require kept_events

    none_are_empty = estates.all_changes(before.estates, (id, was, now) => {
      has_changed(was, now)
        or entries.count_under(id) > before.entries.count_under(id)
        or not entries.all_changes(before.entries, (key, _, _) => key.0 != id)
    })

    kept_revisions = tx.keeps_rule("each revision changes something", none_are_empty)
    proved require kept_revisions

    only_voids = entries.all_changes(before.entries, (key, was, now) => match (was, now) {
      (none, _) => true
      (some(earlier), some(later)) => is_voiding(earlier, later)
      (some(_), none) => not estates.has(key.0)
    })

    kept_entries = tx.keeps_rule("an entry can be voided, but not edited or removed", only_voids)
    proved require kept_entries

    // By the rules above, such a change is then the executor's, and is in the history.
    entries_are_revisions = entries.all_changes(before.entries, (key, _, now) => {
      now is none or has_new_revision(before, after, key.0)
    })

    kept_ledger =
      tx.keeps_rule("recording or voiding an entry makes a revision", entries_are_revisions)
    proved require kept_ledger

    names_stay = removed_names.all_changes(before.removed_names, (key, _, now) => {
      if now is none { not estates.has(key.0) } else { has_new_revision(before, after, key.0) }
    })

    kept_names = tx.keeps_rule("a removed name is saved in a revision, and stays", names_stay)
    proved require kept_names

    only_own_tips = tips.all_changes(before.tips, (key, was, now) => match (was, now) {
      (none, some(sent)) => sent.owner == tx.user_id and access.may_read(before, tx.user_id, key.0)
      (some(removed), none) =>
        removed.owner == tx.user_id or access.is_executor(before, tx.user_id, key.0)
      else => false
    })

    kept_tips =
      tx.keeps_rule("nobody can forge or edit a tip, or remove another relative's", only_own_tips)
    proved require kept_tips

    nothing_is_left = estates.all_changes(before.estates, (id, _, estate) => {
      estate is not none
        or (admissions.count_under(id) == 0
          and history.count_under(id) == 0
          and tips.count_under(id) == 0
          and entries.count_under(id) == 0
          and removed_names.count_under(id) == 0)
    })

    kept_nothing = tx.keeps_rule("a deleted estate leaves no rows behind", nothing_is_left)
    proved require kept_nothing

    adds_nothing = admissions.all_changes(before.admissions, (_, _, now) => now is none)
      and blocks.all_changes(before.blocks, (_, _, now) => now is none)
      and history.all_changes(before.history, (_, _, now) => now is none)
      and tips.all_changes(before.tips, (_, _, now) => now is none)
      and entries.all_changes(before.entries, (_, _, now) => now is none)
    today = time.date(tx.now)
    (earlier, later) = (before.changes_on(tx.user_id, today), after.changes_on(tx.user_id, today))
    is_counted = tallies.all_changes(before.tallies, (id, _, _) => id == tx.user_id)
      and if later == earlier { adds_nothing } else { earlier < later <= max_daily_changes }
    kept_tally = tx.keeps_rule("whatever a user adds counts toward their daily limit", is_counted)
    proved require kept_tally

    if not tx.skips_proof {
      proved require if before.has_whole_histories() { after.has_whole_histories() }
      proved require if before.has_sound_trees() { after.has_sound_trees() }
      proved require if only_joining { lets_in_nobody_else(before, after, tx.user_id) }
    }
  }

  // The proof above covers what this release saves. This also checks what any other has saved.
  fn invariants(before: State, after: State, edit checks: saved_state.Checks) {
    are_sound = after.estates.all_changes(before.estates, (_, _, now) => has_sound_tree(now))
    checks.guard_rule("everyone in a tree has an id of their own", are_sound)
  }
}
