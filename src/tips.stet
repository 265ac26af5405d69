// A relative can't change the tree, but can tell the executor what they know about someone in it.
import calls
import server/backend { Tx, User }
import server/private_rows { Private }
import ../share/direction { DirectionSafe }
import ./access
import ./daily_limit
import ./state { State, Tip, TipText }

const max_tips_each = 20

// `author` is the executor's name for the relative, and is none in a relative's own list.
pub data ShownTip {
  key id: Text,
  author: DirectionSafe?,
  about: DirectionSafe,
  person_id: Int?,
  text: Text,
  at: Moment,
}

// Gives the newest tips first.
export query list(user: User, db: State, id: Text) -> List<ShownTip> {
  claim succeeds == (access.is_executor(db, user.id, id) or access.has_accepted(db, user.id, id))
  claim if succeeds {
    every shown in result {
      access.may_read_tip(db, user.id, id, shown.id)
        and access.tip(db, user.id, id, shown.id)?.tip.text == shown.text
    }
  }

  access.tips(db, user.id, id).reversed().map(found => ShownTip {
    id: found.id,
    author: if found.author_id == user.id { none } else { author_name(db, id, found.author_id) },
    about: DirectionSafe(found.tip.about),
    person_id: found.tip.person_id,
    text: found.tip.text,
    at: found.tip.at,
  })
}

// People choose their accounts' names themselves, so those could be used to pass as someone else.
fn author_name(db: State, id: Str, author_id: Str) -> DirectionSafe {
  address = db.account(author_id).email
  admission = db.admissions.get((id, address)) else return DirectionSafe(address)
  DirectionSafe(admission.name)
}

export mutation send(edit db: State, edit tx: Tx, id: Text, person_id: Int, text: TipText) {
  person = access.estate_to_read(db, tx.user_id, id).family.person(person_id)
  if db.tips.count_by(it => it.author, (id, tx.user_id)) >= max_tips_each {
    fail calls.invalid("You have {max_tips_each} tips waiting. Withdraw one to send another.")
  }

  daily_limit.count_change(edit db, tx.user_id, tx.now)
  tip = Tip { about: person.details.name, text, at: tx.now, person_id }
  db.tips.insert((id, tx.new_id()), Private(tx.user_id, tip))
}

// A tip never changes, so its id says all that the user saw.
export mutation remove(edit db: State, edit tx: Tx, id: Text, tip_id: Text) {
  if access.tip(db, tx.user_id, id, tip_id) is none {
    fail calls.not_found("That tip has already been removed.")
  }

  db.tips.remove((id, tip_id))
}
