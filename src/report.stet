// What the screens show of a tree: where each person stands, and the totals.
import ./best_case
import ./faithful
import ./family { Details, Person, has_distinct_ids }
import ./fraction { Fraction }
import ./guarantees
import ./inheritance
import ./promises
import ./shares { Outcome, Share, as_allotment }

pub type Money = Decimal(2)

// Someone is `waiting` if the share above them is held until a list of children is confirmed.
pub type Standing = inherits | held | passes_down | without_heir | drops_out | waiting

// A part of the estate. Only `fraction` is exact. There's an `amount` if the estate has a value.
pub data Portion { fraction: Text, percent: F64, amount: Money? }

// Someone in the tree, and what becomes of their share.
pub data ShownPerson {
  key id: Int,
  parent_id: Int?,
  generation: Int,  // The deceased's is 0.
  details: Details,
  has_open_question: Bool,
  descendant_count: Int,
  standing: Standing,
  portion: Portion?,
  at_most: Text?,  // This is set if the open questions may give a living person a larger fraction.
}

pub data Report {
  // The deceased is first, and each person is followed by their descendants.
  people: List<ShownPerson>,
  inherited: Portion,
  held: Portion,
  without_heir: Portion,
  left_by_rounding: Money?,
}

pub fn of(deceased: Person, value: Money?) -> Report {
  require (value else 0) >= 0
  claim if has_distinct_ids(deceased) {
    faithful.shows_everyone(result, deceased, with_nobody_found(deceased), value)
      and faithful.shows_totals(result, inheritance.division(deceased), value)
      and promises.are_kept(result, deceased, value)
  }

  closed = with_nobody_found(deceased)
  proof best_case.finding_nobody_is_an_answer(deceased, closed)
  division = Division {
    value,
    current: shares_by_id(deceased),
    if_nobody_is_found: shares_by_id(closed),
  }

  all = division.current.values()
  proof guarantees.no_cent_is_made_up(deceased, value?.units else 0)
  inherited = total(:inherited, all, value)
  held = total(:held, all, value)
  without_heir = total(:without_heir, all, value)
  handed_out = (inherited.amount else 0) + (held.amount else 0) + (without_heir.amount else 0)
  shown = Report {
    people: division.show_branch(deceased, none, 0),
    inherited,
    held,
    without_heir,
    left_by_rounding: value.map(whole => whole - handed_out),
  }

  proof if has_distinct_ids(deceased) {
    promises.a_faithful_report_keeps_them(shown, deceased, closed, value)
  }

  shown
}

// The shares are by person id.
type Division { value: Money?, current: Map<Int, Share>, if_nobody_is_found: Map<Int, Share> }
  claim is_by_id(@current) and is_by_id(@if_nobody_is_found)

spec fn allotments_in(by_id: Map<Int, Share>) -> [inheritance.Allotment] {
  by_id.values().map(as_allotment)
}

spec fn is_by_id(by_id: Map<Int, Share>) -> Bool {
  every id, share in by_id { share.person_id == id }
}

// No share is lost here, as it would be if two people had the same id.
fn shares_by_id(deceased: Person) -> Map<Int, Share> {
  claim is_by_id(result)
  claim if has_distinct_ids(deceased) { allotments_in(result) == inheritance.division(deceased) }

  all = shares.divide(deceased)
  prove if has_distinct_ids(deceased) { all.all_distinct(share => share.person_id) } by {
    guarantees.nobody_has_two_shares(deceased)
  }

  Map.of(all, share => (share.person_id, share))
}

// Returns the tree as it would be if no open question turned up another survivor.
fn with_nobody_found(person: Person) -> Person {
  claim best_case.finds_nobody(person, result)

  Person {
    id: person.id,
    details: Details { ..person.details, status: if person.is_living() { :living } else { :dead } },
    children: person.children.map(child => with_nobody_found(child)),
    are_children_confirmed: true,
  }
}

fn Division.show_branch(
  self,
  person: Person,
  parent_id: Int?,
  generation: Int,
) -> List<ShownPerson> {
  claim @is_shown_by(result, guarantees.line_of(person))

  var shown: List<ShownPerson> = [@show(person, parent_id, generation)]
  if person.is_dead() {
    for done, child in person.children {
      invariant @is_shown_by(
        shown,
        [person] + person.children[..done].flat_map(it => guarantees.line_of(it)),
      )

      shown.append(@show_branch(child, person.id, generation + 1))
    }
  }

  shown
}

spec fn Division.is_shown_by(self, shown: [ShownPerson], people: [Person]) -> Bool {
  faithful.shows_each(
    shown,
    people,
    allotments_in(@current),
    allotments_in(@if_nobody_is_found),
    @value,
  )
}

fn Division.show(self, person: Person, parent_id: Int?, generation: Int) -> ShownPerson {
  claim faithful.shows(
    result,
    person,
    allotments_in(@current),
    allotments_in(@if_nobody_is_found),
    @value,
  )

  share = @current.get(person.id)
  ShownPerson {
    id: person.id,
    parent_id,
    generation,
    details: person.details,
    has_open_question: person.has_open_question(),
    descendant_count: person.descendant_count(),
    standing: standing(share?.outcome, shares.may_have_heir(person)),
    portion: share.map(own => portion_for(own, @value)),
    at_most: @at_most(person),
  }
}

table standing(outcome: Outcome?, may_have_heir: Bool) -> Standing {
  some(:inherited)    | _     => :inherits
  some(:held)         | _     => :held
  some(:passed_down)  | _     => :passes_down
  some(:without_heir) | _     => :without_heir
  none                | true  => :waiting
  none                | false => :drops_out
}

fn Division.at_most(self, person: Person) -> Text? {
  if not person.is_living() { return none }
  best = try @if_nobody_is_found.get(person.id)
  if @current.get(person.id) == best { none } else { fraction.one_in(best.one_in).written() }
}

// Each share's amount is rounded down by itself, so a total agrees with the rows that it adds up.
fn total(outcome: Outcome, all: [Share], value: Money?) -> Portion {
  proved require outcome != :passed_down
  claim faithful.is_total(result, outcome, all.map(as_allotment), value)

  var sum = fraction.zero(), amount: Money = 0
  for done, share in all {
    spec counted = all[..done].map(as_allotment)

    invariant faithful.adds_up(sum, outcome, counted)
    invariant amount.units == guarantees.parts_for(outcome, counted, value?.units else 0)

    part = if share.outcome == outcome { fraction.one_in(share.one_in) } else { continue }
    larger = sum.plus(part)
    proof faithful.one_more_adds_up(
      larger,
      sum,
      part,
      all[..done].map(as_allotment),
      as_allotment(share),
    )
    sum = larger
    amount += amount_for(part, value else 0)
  }

  Portion { fraction: sum.written(), percent: sum.percent(), amount: value.map(_ => amount) }
}

fn portion_for(share: Share, value: Money?) -> Portion {
  claim faithful.is_one_in(result, share.one_in.value(), value)

  part = fraction.one_in(share.one_in)
  Portion {
    fraction: part.written(),
    percent: part.percent(),
    amount: value.map(whole => amount_for(part, whole)),
  }
}

pub fn amount_for(part: Fraction, value: Money) -> Money {
  Money.units(Int(part.part_of(u64(value.units))))
}
