// Admitting relatives to an estate. An admission names an email address, so it works whether its
// owner joins before or after, and it doesn't tell the executor who has an account.
// invitations.stet has the relative's answer.
import calls { Seen }
import email { Email }
import server/backend { Tx, User }
import ../share/direction { DirectionSafe }
import ./access
import ./daily_limit
import ./family { Name }
import ./naming
import ./state { Admission, State }

const max_relatives = 500

pub data Relative {
  key address: Text,
  name: DirectionSafe,
  admitted_at: Moment,
  has_accepted: Bool,
}

export query list(user: User, db: State, id: Text) -> List<Relative> {
  claim succeeds == access.is_executor(db, user.id, id)
  claim if succeeds {
    every relative in result {
      db.admissions.row((id, relative.address)) is some(saved)
        and saved.name == Str(relative.name)
        and saved.is_accepted == relative.has_accepted
    }
  }

  access.admissions(db, user.id, id)
    .map(((address, admission)) => shown(address, admission))
    .sorted_by(relative => relative.admitted_at)
}

fn shown(address: Str, admission: Admission) -> Relative {
  Relative {
    address,
    name: DirectionSafe(admission.name),
    admitted_at: admission.at,
    has_accepted: admission.is_accepted,
  }
}

export mutation admit(edit db: State, edit tx: Tx, id: Text, name: Name, address: Email) {
  claim if succeeds {
    given: Text = "{address.local_part}@{address.domain}"
    db.admissions.row((id, given))?.name == name
      and db.admissions.differs_only_at(old db.admissions, (id, given))
  }

  access.check_is_executor(db, tx.user_id, id)
  naming.check_shows(name)
  written: Text = "{address.local_part}@{address.domain}"
  if written == db.account(tx.user_id).email {
    fail calls.invalid("That's your own address.", field: "address")
  }

  if db.admissions.has((id, written)) {
    fail calls.invalid("You've already admitted that address.", field: "address")
  }

  if db.admissions.count_under(id) >= max_relatives {
    fail calls.invalid("You can admit up to {max_relatives} relatives.")
  }

  daily_limit.count_change(edit db, tx.user_id, tx.now)
  db.admissions.insert((id, written), Admission { name, at: tx.now, is_accepted: false })
}

export mutation remove(edit db: State, edit tx: Tx, id: Text, seen: Seen<Relative>) {
  claim if succeeds { db.admissions.row((id, seen.value.address)) is none }
  claim db.admissions.differs_only_at(old db.admissions, (id, seen.value.address))

  access.check_is_executor(db, tx.user_id, id)
  address = seen.value.address
  admission = db.admissions.get((id, address)) else return
  seen.check_unchanged(shown(address, admission))
  db.admissions.remove((id, address))
}

export mutation leave(edit db: State, edit tx: Tx, id: Text) {
  claim if succeeds { not access.may_read(db, tx.user_id, id) }
  claim if succeeds {
    db.admissions.differs_only_at(old db.admissions, (id, db.account(tx.user_id).email))
  }

  access.check_may_read(db, tx.user_id, id)
  if access.is_executor(db, tx.user_id, id) {
    fail calls.invalid("An executor can delete an estate, but can't leave it.")
  }

  db.admissions.remove((id, db.account(tx.user_id).email))
}
