// The rules on who may change which rows. Each call asks access.stet first, so these are for the
// day that one forgets.
part of state

// The two rules on admissions need this. An admission goes by an account's address, so whoever
// could edit one could let themselves in.
fn accounts_never_change(before: State, after: State, edit tx: saved_state.Tx) -> Bool {
  holds =
    after.accounts.all_changes(before.accounts, (id, was, _) => was is none and id == tx.user_id)
  tx.guard_rule("an account is made by its owner, and never changes", holds)
  holds
}

// This also keeps an estate's executor from being replaced, which the rules that trust her need.
fn only_executor_changes_estate(before: State, after: State, edit tx: saved_state.Tx) {
  holds = after.estates.all_old_rows(before.estates, estate => estate.owner == tx.user_id)
    and after.estates.all_new_values(before.estates, estate => estate.owner, id => id == tx.user_id)

  kept = tx.keeps_rule("only its executor can change an estate", holds)
  proved require kept
}

fn only_executor_admits(before: State, after: State, edit tx: saved_state.Tx) {
  own_address = after.accounts.get(tx.user_id)?.email
  holds = after.admissions.all_changes(before.admissions, (key, was, now) => {
    is_answer = now is none or now == was.map(it => Admission { ..it, is_accepted: true })
    (key.1 == own_address and is_answer) or access.is_executor(before, tx.user_id, key.0)
  })

  kept = tx.keeps_rule("only the executor admits or removes a relative", holds)
  proved require kept
}

fn only_invitee_accepts(before: State, after: State, edit tx: saved_state.Tx) {
  own_address = after.accounts.get(tx.user_id)?.email
  holds = after.admissions.all_changes(before.admissions, (key, was, now) => {
    now?.is_accepted != true or was?.is_accepted == true or key.1 == own_address
  })

  kept = tx.keeps_rule("nobody accepts for anyone else", holds)
  proved require kept
}

fn blocks_are_ones_own(before: State, after: State, edit tx: saved_state.Tx) {
  holds = after.blocks.all_changes(before.blocks, (key, _, _) => key.0 == tx.user_id)

  kept = tx.keeps_rule("nobody blocks or unblocks for anyone else", holds)
  proved require kept
}

fn tips_are_ones_own(before: State, after: State, edit tx: saved_state.Tx) {
  holds = after.tips.all_changes(before.tips, (key, was, now) => match (was, now) {
    (none, some(sent)) => sent.owner == tx.user_id and access.may_read(before, tx.user_id, key.0)
    (some(removed), none) =>
      removed.owner == tx.user_id or access.is_executor(before, tx.user_id, key.0)
    else => false
  })

  kept = tx.keeps_rule("nobody can forge or edit a tip, or remove another relative's", holds)
  proved require kept
}

// Whether nobody but this user has come to be able to read an estate that was already there. An
// admission knows a person by their address, so this does too.
spec fn lets_in_nobody_else(before: State, after: State, user_id: Str) -> Bool {
  every reader_id: Text, id: Text {
    if after.accounts.row(reader_id)?.email != after.accounts.row(user_id)?.email
        and before.estates.row(id) is not none
        and access.may_read(after, reader_id, id) {
      access.may_read(before, reader_id, id)
    }
  }
}
