// What the screens show of a tree: where each person stands, and the totals.
import ./best_case
import ./family { Details, Person }
import ./fraction { Fraction }
import ./shares { Outcome, Share }

pub type Money = Decimal(2)

// Someone is `waiting` if the share above them is held until a list of children is confirmed.
pub type Standing = inherits | held | passes_down | without_heir | drops_out | waiting

// A part of the estate. Only `fraction` is exact. There's an `amount` if the estate has a value.
pub data Portion { fraction: Text, percent: F64, amount: Money? }

pub data Entry {
  key id: Int,
  parent_id: Int?,
  generation: Int,  // The deceased's is 0.
  details: Details,
  has_open_question: Bool,
  descendant_count: Int,
  standing: Standing,
  portion: Portion?,
  at_most: Text?,  // This is set if the open questions may give a living person a larger fraction.
}

pub data Report {
  people: List<Entry>,  // The deceased is first, and each person is followed by their descendants.
  inherited: Portion,
  held: Portion,
  without_heir: Portion,
  left_by_rounding: Money?,
}

pub fn of(deceased: Person, value: Money?) -> Report {
  division = Division {
    value,
    current: by_person(shares.divide(deceased)),
    if_nobody_is_found: by_person(shares.divide(with_nobody_found(deceased))),
  }

  inherited = division.total(:inherited)
  held = division.total(:held)
  without_heir = division.total(:without_heir)
  handed_out = (inherited.amount else 0) + (held.amount else 0) + (without_heir.amount else 0)
  Report {
    people: division.entries(deceased, none, 0),
    inherited,
    held,
    without_heir,
    left_by_rounding: value.map(whole => whole - handed_out),
  }
}

// The shares are by person id.
data Division { value: Money?, current: Map<Int, Share>, if_nobody_is_found: Map<Int, Share> }

fn by_person(all: [Share]) -> Map<Int, Share> { Map.of(all, share => (share.person_id, share)) }

// Returns the tree as it would be if no open question turned up another survivor.
fn with_nobody_found(person: Person) -> Person {
  claim best_case.finds_nobody(person, result)

  Person {
    id: person.id,
    details: Details { ..person.details, status: if person.is_living() { :living } else { :dead } },
    children: if person.is_dead() {
      person.children.map(child => with_nobody_found(child))
    } else {
      []
    },
    are_children_confirmed: true,
  }
}

fn Division.entries(self, person: Person, parent_id: Int?, generation: Int) -> List<Entry> {
  share = @current.get(person.id)
  var entries: List<Entry> = [
    Entry {
      id: person.id,
      parent_id,
      generation,
      details: person.details,
      has_open_question: person.has_open_question(),
      descendant_count: person.descendant_count(),
      standing: standing(share?.outcome, shares.may_have_heir(person)),
      portion: share.map(own => @portion([own])),
      at_most: @at_most(person),
    },
  ]

  if person.is_dead() {
    for child in person.children { entries.append(@entries(child, person.id, generation + 1)) }
  }

  entries
}

table standing(outcome: Outcome?, may_have_heir: Bool) -> Standing {
  some(:inherited)    | _     => :inherits
  some(:held)         | _     => :held
  some(:passed_down)  | _     => :passes_down
  some(:without_heir) | _     => :without_heir
  none                | true  => :waiting
  none                | false => :drops_out
}

fn Division.at_most(self, person: Person) -> Text? {
  if not person.is_living() { return none }
  best = try @if_nobody_is_found.get(person.id)
  if @current.get(person.id) == best { none } else { fraction.one_in(best.one_in).written() }
}

fn Division.total(self, outcome: Outcome) -> Portion {
  @portion(@current.values().filter(share => share.outcome == outcome))
}

// Each share's amount is rounded down by itself, so a total agrees with the rows that it adds up.
fn Division.portion(self, included: [Share]) -> Portion {
  var total = fraction.zero(), amount: Money = 0
  for share in included {
    part = fraction.one_in(share.one_in)
    total = total.plus(part)
    amount += amount_for(part, @value else 0)
  }

  Portion { fraction: total.written(), percent: total.percent(), amount: @value.map(_ => amount) }
}

fn amount_for(part: Fraction, value: Money) -> Money {
  Money.units(Int(part.part_of(u64(value.units))))
}
