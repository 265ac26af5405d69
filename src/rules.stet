// The rules that every change has to follow. `State.rules` lists them, and each is a function.
part of state

pub State is saved_state.Stored {
  keeps_members = true
  keeps_jobs = true

  // This runs after every change. If a rule is broken, nothing is saved.
  fn rules(before: State, after: State, edit tx: saved_state.Tx) {
    // A new table won't compile until it's listed here. Give it a rule too.
    State {
      accounts: _,
      tallies: _,
      estates: _,
      admissions: _,
      blocks: _,
      history: _,
      tips: _,
      entries: _,
      removed_names: _,
    } = after

    // These are in permission_rules.stet.
    only_joining = accounts_never_change(before, after, edit tx)
    only_executor_changes_estate(before, after, edit tx)
    only_executor_admits(before, after, edit tx)
    only_invitee_accepts(before, after, edit tx)
    blocks_are_ones_own(before, after, edit tx)
    tips_are_ones_own(before, after, edit tx)

    // These are in revision_rules.stet, which says how they build on each other.
    revisions_have_events(before, after, edit tx)
    events_have_revisions(before, after, edit tx)
    history_only_grows(before, after, edit tx)
    entries_have_revisions(before, after, edit tx)
    entries_are_only_voided(before, after, edit tx)
    removed_names_stay(before, after, edit tx)
    revisions_change_something(before, after, edit tx)

    deletion_leaves_nothing(before, after, edit tx)
    additions_are_counted(before, after, edit tx)

    if not tx.skips_proof {
      proved require if before.has_whole_histories() { after.has_whole_histories() }
      proved require if before.has_sound_trees() { after.has_sound_trees() }
      proved require if only_joining { lets_in_nobody_else(before, after, tx.user_id) }
    }
  }

  // The proof above covers what this release saves. This also checks what any other has saved.
  fn invariants(before: State, after: State, edit checks: saved_state.Checks) {
    are_sound = after.estates.all_changes(before.estates, (_, _, now) => has_sound_tree(now))
    checks.guard_rule("everyone in a tree has an id of their own", are_sound)
  }
}

pub proof fn a_new_server_is_in_order() {
  claim State {}.has_whole_histories() and State {}.has_sound_trees()
}

fn deletion_leaves_nothing(before: State, after: State, edit tx: saved_state.Tx) {
  holds = after.estates.all_changes(before.estates, (id, _, estate) => {
    estate is not none
      or (after.admissions.count_under(id) == 0
        and after.history.count_under(id) == 0
        and after.tips.count_under(id) == 0
        and after.entries.count_under(id) == 0
        and after.removed_names.count_under(id) == 0)
  })

  kept = tx.keeps_rule("a deleted estate leaves no rows behind", holds)
  proved require kept
}

fn additions_are_counted(before: State, after: State, edit tx: saved_state.Tx) {
  adds_nothing = after.admissions.all_changes(before.admissions, (_, _, now) => now is none)
    and after.blocks.all_changes(before.blocks, (_, _, now) => now is none)
    and after.history.all_changes(before.history, (_, _, now) => now is none)
    and after.tips.all_changes(before.tips, (_, _, now) => now is none)
    and after.entries.all_changes(before.entries, (_, _, now) => now is none)
  today = time.date(tx.now)
  (earlier, later) = (before.changes_on(tx.user_id, today), after.changes_on(tx.user_id, today))
  holds = after.tallies.all_changes(before.tallies, (id, _, _) => id == tx.user_id)
    and if later == earlier { adds_nothing } else { earlier < later <= max_daily_changes }

  kept = tx.keeps_rule("whatever a user adds counts toward their daily limit", holds)
  proved require kept
}

pub spec fn State.has_sound_trees(self) -> Bool {
  every id: Text {
    if @saved(id) is some(estate) { family.is_sound(estate.family) }
  }
}

fn has_sound_tree(stored: Private<Estate>?) -> Bool {
  claim result == if contents(stored) is some(saved) { family.is_sound(saved.family) }

  row = stored else return true
  estate = row.read(private_rows.read_as(row.owner)) else panic("that's its owner")
  estate.family.passes_inspection()
}
