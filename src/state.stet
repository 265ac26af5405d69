// What the server saves, and the rules that every change has to follow.
import time
import server/members
import server/private_rows { Private }
import server/saved_state
import server/store
import ./family { Family, Name }
import ./report { Money }

pub type Value = Money
  where 0.01 <= it <= 999_999_999_999.99, "Enter an amount above zero and under a trillion."

pub type Currency = usd | eur | gbp | cad | aud | nzd | chf | inr

pub data Estate {
  family: Family,
  died_on: time.Date? = none,
  value: Value? = none,
  currency: Currency = :usd,
  revision: Int = 0,  // This goes up by one each time the estate is saved.
}

pub fn Estate.name(self) -> Name { @family.deceased.details.name }

pub data EstateIndexes { executor: store.Index<Text> }

pub EstateIndexes is store.Indexes<Text, Private<Estate>> {
  fn add_keys(edit self, _id: Text, estate: Private<Estate>) { @executor.add(estate.owner) }
}

pub type State {
  pub names: store.Table<Text, Name> = store.Table(),  // by user id

  // These are by id, and each one's owner is its executor.
  pub estates: store.Table<Text, Private<Estate>, store.InMemory, EstateIndexes> = store.Table(),
}

pub State is store.Tables

pub fn State.is_executor(self, user_id: Str, estate_id: Str) -> Bool {
  claim result == (@estates.row(estate_id) is some(estate) and estate.owner == user_id)

  @estates.get(estate_id)?.owner == user_id
}

pub const database = saved_state.Database<State>.new()

// Users sign in with an email address that they've shown is theirs. Their session is in a cookie.
pub const store_options: saved_state.Options = saved_state.Options {
  members: members.Options { token_transport: :cookie, names: :confirmed_emails },
}

pub State is saved_state.Stored {
  keeps_members = true
  keeps_jobs = true

  // This runs after every change. If a rule is broken, nothing is saved.
  fn rules(before: State, after: State, edit tx: saved_state.Tx) {
    State { names, estates } = after

    only_own_name = names.all_changes(before.names, (id, _, _) => id == tx.user_id)
    tx.guard_rule("nobody can set someone else's name", only_own_name)

    only_own_estates = estates.all_old_rows(before.estates, estate => estate.owner == tx.user_id)
      and estates.all_new_values(before.estates, estate => estate.owner, id => id == tx.user_id)
    kept_estates = tx.keeps_rule("only its executor can change an estate", only_own_estates)
    proved require kept_estates
  }
}
