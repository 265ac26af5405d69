// Puts the server's report into words.
import locale
import ../../share/direction { direction_safe }
import ../../src/estates { ShownEstate }
import ../../src/family { Status }
import ../../src/report { Money, ShownPerson }
import ../../src/state { Currency }
import ./lineage

// Details hold a name as it was typed, since a form edits them. So show it through one of these
// two. Every other name comes as a DirectionSafe.
pub fn name_of(person: ShownPerson) -> Text { direction_safe(person.details.name) }
pub fn name_of_deceased(estate: ShownEstate) -> Text { direction_safe(estate.details.name) }

pub fn money(estate: ShownEstate, amount: Money) -> Text {
  money_in(estate.details.currency, amount)
}

pub fn money_in(currency: Currency, amount: Money) -> Text {
  locale.money(amount, currency.name.upper_ascii())
}

pub fn short_fraction(fraction: Str) -> Text {
  if fraction == "1" { "All" } else { fraction }
}

pub fn part_of_estate(fraction: Str) -> Text {
  if fraction == "1" { "the whole estate" } else { "{fraction} of the estate" }
}

pub fn recipient(person: ShownPerson) -> Text {
  name = name_of(person)
  match person.standing {
    :held if person.details.status == :unknown => "Held for {name}"
    :held => "Held for {name}'s children"
    :without_heir => "No heir"
    else => name
  }
}

pub table status(of: Status) -> Str {
  :living  => "Living"
  :dead    => "Dead"
  :unknown => "Unknown"
}

// Says in a few words where someone stands.
pub fn summary(person: ShownPerson) -> Text {
  if person.generation == 0 and person.standing == :passes_down { return "The whole estate" }
  share = short_fraction(person.portion?.fraction else "").lower_ascii()
  outcome: Text = match person.standing {
    :inherits => "inherits {share}"
    :held => "{share} held"
    :passes_down => "{share} passes down"
    :without_heir => "no heir"
    :drops_out => "drops out"
    :waiting => "share pending"
  }

  "{status(person.details.status)} · {outcome}"
}

// Says how someone is related to the deceased.
pub fn relation(person: ShownPerson) -> Text {
  match person.generation {
    0 => "The deceased"
    1 => "Child"
    2 => "Grandchild"
    3 => "Great-grandchild"
    else => "{person.generation - 2}× great-grandchild"
  }
}

// This tells apart two relatives who have the same name.
pub fn kinship(estate: ShownEstate, person: ShownPerson) -> Text {
  parent = lineage.find(estate, person.parent_id) else return relation(person)
  if person.generation == 1 { return "Child of {name_of(parent)}" }
  "{relation(person)}, through {name_of(parent)}"
}

// For an entry or a tip, whose person may have been removed or set aside. It's then "".
pub fn kinship_if_in_tree(estate: ShownEstate, person_id: Int?) -> Text {
  lineage.find(estate, person_id).map(person => kinship(estate, person)) else ""
}

// ## Questions

pub fn question(person: ShownPerson) -> Text {
  name = name_of(person)
  if person.details.status == :unknown {
    "Is {name} still living?"
  } else {
    "Who are {name}'s children?"
  }
}

pub fn stake(estate: ShownEstate, person: ShownPerson) -> Text {
  portion = person.portion else return "This branch's share also depends on an earlier question."
  amount = portion.amount.map(it => " ({money(estate, it)})") else ""
  "{capitalized(part_of_estate(portion.fraction))}{amount} is held until this is answered."
}

fn capitalized(words: Str) -> Text { "{words[..1].upper_ascii()}{words[1..]}" }

pub fn confirmation(child_count: Int) -> Text {
  match child_count {
    0 => "There were no children"
    1 => "This is the only child"
    else => "These {child_count} are all the children"
  }
}
