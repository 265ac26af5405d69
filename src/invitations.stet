// An admission is only an invitation until its relative accepts it, knowing who sent it.
import server/backend { Tx, User }
import ../share/direction { DirectionSafe }
import ./access
import ./account { Executor, as_executor }
import ./daily_limit
import ./state { Account, Block, State }

const max_shown = 20

// `id` is the estate's, and `name` is the deceased's.
pub data Invitation { key id: Text, name: DirectionSafe, executor: Executor }

pub data Inbox { newest: List<Invitation>, more_count: Int }

spec fn is_truthful(db: State, shown: Invitation) -> Bool {
  db.estates.row(shown.id) is some(estate)
    and db.saved(shown.id)?.name() == Str(shown.name)
    and account.describes(db, shown.executor, estate.owner)
}

export query list(user: User, db: State) -> Inbox {
  claim if succeeds {
    every shown in result.newest {
      access.is_invited(db, user.id, shown.id) and is_truthful(db, shown)
    }
  }

  claim every id: Text {
    if succeeds and result.more_count == 0 and access.is_invited(db, user.id, id) {
      any shown in result.newest { shown.id == id }
    }
  }

  ids = access.invitation_ids(db, user.id)
  count = min(ids.size, max_shown)
  Inbox { newest: ids[..count].filter_map(id => find(user, db, id)), more_count: ids.size - count }
}

// Returns none if the user has no invitation to answer, whether or not the estate exists.
export query find(user: User, db: State, id: Text) -> Invitation? {
  claim succeeds and (result is not none) == access.is_invited(db, user.id, id)
  claim if succeeds and result is some(found) { found.id == id and is_truthful(db, found) }

  name = try access.name_for_invitee(db, user.id, id)
  Invitation { id, name: DirectionSafe(name), executor: as_executor(db, db.executor_id(id)) }
}

export mutation accept(edit db: State, edit tx: Tx, id: Text) {
  claim if succeeds {
    access.is_invited(old db, tx.user_id, id) and access.has_accepted(db, tx.user_id, id)
  }

  claim if succeeds {
    db.admissions.differs_only_at(old db.admissions, (id, db.account(tx.user_id).email))
  }

  access.check_is_invited(db, tx.user_id, id)
  daily_limit.count_change(edit db, tx.user_id, tx.now)
  _ = db.admissions.update((id, db.account(tx.user_id).email), it => { it.is_accepted = true })
}

export mutation decline(edit db: State, edit tx: Tx, id: Text) {
  claim succeeds == access.is_invited(old db, tx.user_id, id)
  claim if succeeds {
    own = (id, db.account(tx.user_id).email)
    db.admissions.row(own) is none and db.admissions.differs_only_at(old db.admissions, own)
  }

  access.check_is_invited(db, tx.user_id, id)
  db.admissions.remove((id, db.account(tx.user_id).email))
}

// ## Blocking

// Blocks this estate's executor. Her invitations stay in her lists, or she could tell.
export mutation block(edit db: State, edit tx: Tx, id: Text) {
  claim identical(db, State { ..old db, blocks: db.blocks, tallies: db.tallies })
  claim if succeeds { access.is_invited(old db, tx.user_id, id) }
  claim if succeeds and db.estates.row(id) is some(estate) {
    db.blocks.differs_only_at(old db.blocks, (tx.user_id, db.account(estate.owner).email))
      and every other_id: Text {
        if access.is_executor(db, estate.owner, other_id) {
          not access.is_invited(db, tx.user_id, other_id)
        }
      }
  }

  access.check_is_invited(db, tx.user_id, id)
  daily_limit.count_change(edit db, tx.user_id, tx.now)
  Account { name, email } = db.account(db.executor_id(id))
  db.blocks.insert((tx.user_id, email), Block { name })
}

export query blocked(user: User, db: State) -> List<Executor> {
  claim if succeeds {
    every executor in result {
      db.blocks.row((user.id, executor.address))?.name == Str(executor.name)
    }
  }

  own = db.blocks.all().under(user.id)
  own.map(row => Executor { name: DirectionSafe(row.value().name), address: row.key().1 })
}

// This succeeds for any address, so it doesn't tell who has an account.
export mutation unblock(edit db: State, edit tx: Tx, address: Text) {
  claim succeeds and identical(db, State { ..old db, blocks: db.blocks })
  claim db.blocks.row((tx.user_id, address)) is none
    and db.blocks.differs_only_at(old db.blocks, (tx.user_id, address))

  db.blocks.remove((tx.user_id, address))
}
