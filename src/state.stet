// What the server saves. rules.stet has the rules that every change has to follow.
import time
import server/members
import server/private_rows { Private }
import server/saved_state
import server/store
import ./access
import ./family { Family, Name }
import ./ledger { LedgerEntry }
import ./report { Money }

// As parts of this module, the rules can look inside a row without letting other modules do so.
part rules, permission_rules, revision_rules

pub type Value = Money
  where 0.01 <= it <= 999_999_999_999.99, "Enter an amount above zero and under a trillion."

pub type Currency = usd | eur | gbp | cad | aud | nzd | chf | inr

pub data Estate {
  family: Family,
  died_on: time.Date? = none,
  value: Value? = none,
  currency: Currency = :usd,
  revision: Int = 0,  // This goes up by one each time the estate is saved.
}

pub fn Estate.name(self) -> Name { @family.deceased.details.name }

pub data EstateIndexes { executor: store.Index<Text> }

pub EstateIndexes is store.Indexes<Text, Private<Estate>> {
  fn add_keys(edit self, _id: Text, estate: Private<Estate>) { @executor.add(estate.owner) }
}

// `email` is in lower case, and its owner has shown that it's theirs.
pub data Account { name: Name, email: Text }

// `name` is what the executor calls the relative. Until they accept, this is only an *invitation*.
pub data Admission { name: Name, at: Moment, is_accepted: Bool }

// A default would also open the earlier admissions, but would let in anyone for whom it's
// forgotten.
pub Admission is store.Row {
  version = 2
  fn upgrade(take old: AdmissionV1) -> Admission {
    Admission { name: old.name, at: old.at, is_accepted: true }
  }
}

data AdmissionV1 { name: Name, at: Moment }
pub AdmissionV1 is store.Row

pub data AdmissionIndexes {
  accepted: store.Index<Text>,           // by email address
  invited: store.Index<(Text, Moment)>,  // by email address and when each was sent
}

pub AdmissionIndexes is store.Indexes<(Text, Text), Admission> {
  fn add_keys(edit self, key: (Text, Text), admission: Admission) {
    if admission.is_accepted { @accepted.add(key.1) } else { @invited.add((key.1, admission.at)) }
  }
}

// `name` is the blocked executor's.
pub data Block { name: Name }

pub data Event { at: Moment, text: Text }

pub type TipText = Text
  where not it.is_blank() and it.char_count() <= 1_000,
    "Say what you know, in up to 1,000 characters."

// `about` is a name, so that the tip still makes sense if that person is removed from the tree.
// Tips from an earlier release have no `person_id`.
pub data Tip { about: Name, text: TipText, at: Moment, person_id: Int? = none }

pub data TipIndexes { author: store.Index<(Text, Text)> }  // by estate id and user id

pub TipIndexes is store.Indexes<(Text, Text), Private<Tip>> {
  fn add_keys(edit self, key: (Text, Text), tip: Private<Tip>) { @author.add((key.0, tip.owner)) }
}

pub type Reference = Text where it.char_count() <= 100, "Keep the reference to 100 characters."

// The reference is kept apart, so that what's worked out from the entries can't give it away.
pub data Recorded { entry: LedgerEntry, reference: Reference }

// This keeps one account from filling the server in a rush. It's enough to open the largest estate,
// answer and annotate all of it, and admit all of its relatives, nearly twice over.
pub const max_daily_changes = 5_000

// How many changes a user made on the last day, in UTC, that they made any.
pub data Tally { day: time.Date, changes: Int }

pub type State {
  pub accounts: store.Table<Text, Account> = store.Table(),  // by user id
  pub tallies: store.Table<Text, Tally> = store.Table(),     // by user id

  // These are by id, and each one's owner is its executor.
  pub estates: store.Table<Text, Private<Estate>, store.InMemory, EstateIndexes> = store.Table(),

  // These are by estate id and email address.
  pub admissions: store.Table<(Text, Text), Admission, store.InMemory, AdmissionIndexes> =
    store.Table(),

  // These are by user id and the address of an executor whom that user has blocked. They're apart
  // from the admissions, so that nothing which she can read depends on them.
  pub blocks: store.Table<(Text, Text), Block> = store.Table(),

  // These are by estate id and the revision that each made.
  pub history: store.Table<(Text, Int), Private<Event>> = store.Table(),

  // These are by estate id and their own id, and each one's owner is its author.
  pub tips: store.Table<(Text, Text), Private<Tip>, store.InMemory, TipIndexes> = store.Table(),

  // These are by estate id and their position in its ledger, from 0.
  pub entries: store.Table<(Text, Int), Private<Recorded>> = store.Table(),

  // These are by estate id and person id, for those who had an entry when they were removed.
  pub removed_names: store.Table<(Text, Int), Private<Name>> = store.Table(),
}

pub State is store.Tables

pub fn State.account(self, user_id: Str) -> Account {
  @accounts.get(user_id) else panic("joining saves an account")
}

// `read` doesn't copy the estate's tree, as `get` would.
pub fn State.executor_id(self, estate_id: Str) -> Text {
  @estates.read(estate_id, estate => copy estate.owner) else panic("the estate exists")
}

pub fn State.changes_on(self, user_id: Str, day: time.Date) -> Int {
  if @tallies.get(user_id) is some(tally) and tally.day == day { tally.changes } else { 0 }
}

// Claims can look inside any row, since they never run.
pub spec fn contents<T: Copy>(stored: Private<T>?) -> T? {
  row = try stored
  row.read(private_rows.read_as(row.owner))
}

pub spec fn State.saved(self, id: Str) -> Estate? { contents(@estates.row(id)) }

pub spec fn State.has_ledger(self, id: Str, entries: [LedgerEntry]) -> Bool {
  entries.size == @entries.count_in(:under(id))
    and every position, entry in entries { contents(@entries.row((id, position)))?.entry == entry }
}

pub const database = saved_state.Database<State>.new()

// Users sign in with an email address that they've shown is theirs. Their session is in a cookie.
pub const store_options: saved_state.Options = saved_state.Options {
  members: members.Options { token_transport: :cookie, names: :confirmed_emails },

  // A mutation's reply is kept in memory for a day, even if nothing was changed.
  max_idempotency_keys_per_caller: 2 * max_daily_changes,
}
