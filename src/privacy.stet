// Proves that an outsider is answered as if an estate didn't exist, and that admitting an address
// tells an executor nothing about its owner. Nothing calls this.
import calls { CallError, Edit, Seen }
import email { Email }
import time
import server/backend { Tx, User }
import ./access
import ./books
import ./entry_search { Search }
import ./estates { EstateDetails }
import ./family { Details, Name, Status }
import ./history
import ./interview
import ./invitations
import ./ledger { Amount }
import ./payments
import ./relatives { Relative }
import ./state { Reference, State, TipText }
import ./statement { Percent }
import ./tips

// Every export that takes an estate's id, with its other arguments. Add a case for each new one.
// invitations.find refuses nobody, and has a claim of its own.
pub type Call =
  | show
  | update(Edit<EstateDetails>)
  | delete(Seen<Int>)
  | add_child(Int, Name, Status)
  | set_children_confirmed(Seen<Int>, Int, Bool)
  | set_status(Seen<Int>, Int, Status)
  | update_person(Int, Edit<Details>)
  | remove_person(Seen<Int>, Int)
  | list_history(Int?)
  | list_relatives
  | admit(Name, Email)
  | remove_relative(Seen<Relative>)
  | leave
  | accept
  | decline
  | block
  | list_tips
  | send_tip(Int, TipText)
  | remove_tip(Text)
  | show_statement
  | list_entries(Bool, Search)
  | pay(Seen<Int>, Int, Amount, time.Date, Reference)
  | preview_round(Percent)
  | pay_round(Seen<Int>, Percent, time.Date, Reference)
  | repay(Seen<Int>, Int, Amount, time.Date, Reference)
  | void(Seen<Int>, Int)

fn make(call: Call, user: User, edit db: State, edit tx: Tx, id: Text) {
  match call {
    :show => _ = estates.show(user, db, id)
    :update(change) => _ = estates.update(edit db, edit tx, id, change)
    :delete(seen) => estates.delete(edit db, edit tx, id, seen)
    :add_child(parent, name, status) =>
      _ = interview.add_child(edit db, edit tx, id, parent, name, status)
    :set_children_confirmed(seen, parent, are_confirmed) =>
      interview.set_children_confirmed(edit db, edit tx, id, seen, parent, are_confirmed)
    :set_status(seen, person, status) =>
      interview.set_status(edit db, edit tx, id, seen, person, status)
    :update_person(person, change) =>
      _ = interview.update_person(edit db, edit tx, id, person, change)
    :remove_person(seen, person) => interview.remove_person(edit db, edit tx, id, seen, person)
    :list_history(before) => _ = history.list(user, db, id, before)
    :list_relatives => _ = relatives.list(user, db, id)
    :admit(name, address) => relatives.admit(edit db, edit tx, id, name, address)
    :remove_relative(seen) => relatives.remove(edit db, edit tx, id, seen)
    :leave => relatives.leave(edit db, edit tx, id)
    :accept => invitations.accept(edit db, edit tx, id)
    :decline => invitations.decline(edit db, edit tx, id)
    :block => invitations.block(edit db, edit tx, id)
    :list_tips => _ = tips.list(user, db, id)
    :send_tip(person, text) => tips.send(edit db, edit tx, id, person, text)
    :remove_tip(tip_id) => tips.remove(edit db, edit tx, id, tip_id)
    :show_statement => _ = books.account(user, db, id)
    :list_entries(wants_all, search) => _ = books.entries(user, db, id, wants_all, search)
    :pay(seen, person, amount, date, reference) =>
      payments.pay(edit db, edit tx, id, seen, person, amount, date, reference)
    :preview_round(percent) => _ = payments.preview_round(user, db, id, percent)
    :pay_round(seen, percent, date, reference) =>
      payments.pay_round(edit db, edit tx, id, seen, percent, date, reference)
    :repay(seen, person, amount, date, reference) =>
      payments.repay(edit db, edit tx, id, seen, person, amount, date, reference)
    :void(seen, position) => payments.void(edit db, edit tx, id, seen, position)
  }
}

// The refusal is a constant, so it says nothing of what's saved, or of whether the estate exists.
pub fn an_outsider_gets_one_refusal(
  call: Call,
  user: User,
  edit db: State,
  edit tx: Tx,
  id: Text,
) -> ProofOnly<Bool> fails nothing {
  claim result

  // This spells out access.may_read, so as to check it.
  if tx.user_id != user.id
      or access.is_executor(db, user.id, id)
      or access.has_accepted(db, user.id, id) {
    return proof_only(true)
  }

  // Someone who is invited may answer, and is an outsider to every other call.
  if call is :accept | :decline | :block and access.is_invited(db, user.id, id) {
    return proof_only(true)
  }

  make(call, user, edit db, edit tx, id) catch refusal {
    CallError(sent) = refusal else return proof_only(false)
    return proof_only(identical(sent, calls.not_found(access.no_such_estate)))
  }

  proof_only(false)
}

fn refusal_of_admitting(
  edit db: State,
  edit tx: Tx,
  id: Text,
  name: Name,
  address: Email,
) -> CallError? {
  relatives.admit(edit db, edit tx, id, name, address) catch refusal {
    CallError(sent) = refusal else return none
    return sent
  }

  none
}

// Admitting gets the same answer and leaves the same admissions, whoever else has an account and
// whoever has blocked her. Her list of relatives is made from those alone.
pub fn admitting_tells_nothing_of_an_address(
  edit db: State,
  other: State,
  edit tx: Tx,
  id: Text,
  name: Name,
  address: Email,
) -> ProofOnly<Bool> fails nothing {
  claim result

  if other.accounts.get(tx.user_id) != db.accounts.get(tx.user_id) { return proof_only(true) }
  var changed = copy db

  // allow(lost-edit): admitting doesn't read the blocks, and this proof is to keep it so.
  (changed.accounts, changed.blocks) = (copy other.accounts, copy other.blocks)
  first = refusal_of_admitting(edit db, edit tx, id, name, address)
  second = refusal_of_admitting(edit changed, edit tx, id, name, address)
  proof_only(
    identical(first, second)
      and every key: (Text, Text) { db.admissions.row(key) == changed.admissions.row(key) }
  )
}
