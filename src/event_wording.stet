// What each event in an estate's history says. An event is saved as its text, so a change here
// doesn't reword the earlier ones.
import ./estates { EstateDetails }
import ./family { Details, Person }
import ./ledger { LedgerEntry }
import ./money
import ./report { Money }
import ./state { Currency }

// ## The estate

pub fn opening(name: Str) -> Text { "Opened the estate of {name}." }

pub fn new_details(was: EstateDetails, now: EstateDetails) -> Text {
  var sentences = List<Text>()
  if now.name != was.name { sentences.push("Renamed {was.name} to {now.name}.") }
  if now.died_on != was.died_on { sentences.push("Changed the date of death.") }
  if (now.value, now.currency) != (was.value, was.currency) {
    sentences.push("Changed the value from {written_value(was)} to {written_value(now)}.")
  }

  sentences.join(" ")
}

fn written_value(details: EstateDetails) -> Text {
  currency = details.currency.name.upper_ascii()
  if details.value is some(value) {
    "{value} {currency}"
  } else {
    "an unstated amount of {currency}"
  }
}

// ## The tree

pub fn addition(child: Details, parent: Person) -> Text {
  "Added {child.name} ({child.status.name}) as a child of {parent.details.name}."
}

pub fn confirmation(parent: Person) -> Text {
  name = parent.details.name
  if not parent.are_children_confirmed { return "Reopened the list of {name}'s children." }
  if parent.children.is_empty() { return "Confirmed that {name} had no children." }
  "Confirmed that {name} had {parent.children.size.with_noun("child", "children")}."
}

// A note isn't quoted, so that one which is taken back is gone.
pub fn correction(was: Details, now: Details) -> Text {
  var sentences = List<Text>()
  if now.name != was.name { sentences.push("Renamed {was.name} to {now.name}.") }
  if now.status != was.status {
    sentences.push("Changed {now.name} from {was.status.name} to {now.status.name}.")
  }

  if now.note != was.note { sentences.push("Changed the note about {now.name}.") }
  sentences.join(" ")
}

pub fn removal(person: Person) -> Text {
  count = person.descendant_count()
  if count == 0 { return "Removed {person.details.name}." }
  "Removed {person.details.name} and {count.with_noun("descendant", "descendants")}."
}

// ## The entries
// Relatives read the history, so none of these is given a reference.

pub fn recording(entry: LedgerEntry, name: Str) -> Text { "Recorded {described(entry, name)}." }

pub fn voiding(entry: LedgerEntry, name: Str) -> Text { "Voided {described(entry, name)}." }

fn described(entry: LedgerEntry, name: Str) -> Text {
  amount = money.written(entry.amount, entry.currency)
  match entry.kind {
    :payment => "a payment of {amount} to {name}"
    :repayment => "a repayment of {amount} from {name}"
  }
}

pub fn round(percent: Int, count: Int, total: Money, currency: Currency) -> Text {
  payments = count.with_noun("payment", "payments")
  "Recorded a round of {percent}%: {payments}, {money.written(total, currency)} in all."
}
