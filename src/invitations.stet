// An admission is only an invitation until its relative accepts it, knowing who sent it.
import server/backend { Tx, User }
import ./access
import ./account { Executor, as_executor }
import ./daily_limit
import ./state { State }

const max_shown = 20

// `id` is the estate's, and `name` is the deceased's.
pub data Invitation { key id: Text, name: Text, executor: Executor }

pub data Inbox { newest: List<Invitation>, more_count: Int }

export query list(user: User, db: State) -> Inbox {
  claim if succeeds {
    every shown in result.newest { find(user, db, shown.id) == shown }
  }

  ids = access.invitation_ids(db, user.id)
  count = min(ids.size, max_shown)
  Inbox { newest: ids[..count].filter_map(id => find(user, db, id)), more_count: ids.size - count }
}

// Returns none if the user has no invitation to answer, whether or not the estate exists.
export query find(user: User, db: State, id: Text) -> Invitation? {
  claim succeeds and (result is not none) == db.is_invited(user.id, id)
  claim if succeeds and result is some(found) and db.estates.row(id) is some(estate) {
    found.id == id
      and found.name == db.saved(id)?.name()
      and found.executor == as_executor(db, estate.owner)
  }

  name = try access.name_for_invitee(db, user.id, id)
  Invitation { id, name, executor: as_executor(db, db.executor_id(id)) }
}

export mutation accept(edit db: State, edit tx: Tx, id: Text) {
  claim if succeeds {
    (old db).is_invited(tx.user_id, id) and db.has_accepted(tx.user_id, id)
  }

  claim if succeeds {
    db.admissions.differs_only_at(old db.admissions, (id, db.account(tx.user_id).email))
  }

  access.check_is_invited(db, tx.user_id, id)
  daily_limit.count_change(edit db, tx.user_id, tx.now)
  _ = db.admissions.update((id, db.account(tx.user_id).email), it => { it.is_accepted = true })
}

export mutation decline(edit db: State, edit tx: Tx, id: Text) {
  claim succeeds == (old db).is_invited(tx.user_id, id)
  claim if succeeds {
    own = (id, db.account(tx.user_id).email)
    db.admissions.row(own) is none and db.admissions.differs_only_at(old db.admissions, own)
  }

  access.check_is_invited(db, tx.user_id, id)
  db.admissions.remove((id, db.account(tx.user_id).email))
}
