// What it means for a report to be true to the rule of inheritance. None of this runs: report.of is
// proved to give such a report.
import ./best_case { finds_nobody }
import ./family { Person }
import ./fraction { Fraction, spelled }
import ./guarantees { is_common_denominator, line_of, parts_for }
import ./inheritance { Due, division, has_died_out, outcome_for }
import ./report { Money, Portion, Report, ShownPerson, Standing }
import ./shares { Outcome }

// ## Each person

// `closed` is the tree as it would be if the open questions found nobody.
pub spec fn shows_everyone(shown: Report, deceased: Person, closed: Person, value: Money?) -> Bool {
  finds_nobody(deceased, closed)
    and shows_each(shown.people, line_of(deceased), division(deceased), division(closed), value)
}

pub spec fn shows_each(
  shown: [ShownPerson],
  people: [Person],
  dues: [Due],
  best: [Due],
  value: Money?,
) -> Bool {
  shown.size == people.size
    and every i, it in shown { shows(it, people[i], dues, best, value) }
}

pub spec fn shows(
  shown: ShownPerson,
  person: Person,
  dues: [Due],
  best: [Due],
  value: Money?,
) -> Bool {
  opaque
  (shown.id, shown.details) == (person.id, person.details)
    and shown.has_open_question == (outcome_for(person) == :held)
    and shows_share(shown, has_died_out(person), dues, value)
    and shows_best_case(shown, dues, best)
}

pub spec fn shows_share(
  shown: ShownPerson,
  is_extinct: Bool,
  dues: [Due],
  value: Money?,
) -> Bool {
  if every due in dues { due.person_id != shown.id } {
    return shown.portion is none
      and shown.standing == if is_extinct { :drops_out } else { :waiting }
  }

  every due in dues {
    if due.person_id == shown.id {
      shown.standing == standing_for(due)
        and shown.portion is some(portion)
        and is_one_in(portion, due.one_in, value)
    }
  }
}

spec fn standing_for(due: Due) -> Standing {
  match due.outcome {
    :inherited => :inherits
    :held => :held
    :passed_down => :passes_down
    :without_heir => :without_heir
  }
}

pub spec fn is_one_in(portion: Portion, one_in: Int, value: Money?) -> Bool {
  portion.fraction.bytes == spelled(1, one_in) and match value {
    some(whole) =>
      portion.amount is some(amount) and one_in > 0 and amount.units == whole.units / one_in
    none => portion.amount is none
  }
}

// A living person's best case is shown, unless it's what they inherit already.
pub spec fn shows_best_case(shown: ShownPerson, dues: [Due], best: [Due]) -> Bool {
  if shown.details.status != :living { return shown.at_most is none }
  every most in best {
    if most.person_id == shown.id {
      if shown.at_most is some(text) {
        text.bytes == spelled(1, most.one_in)
      } else {
        dues.has(most)
      }
    }
  }
}

// ## The totals

pub spec fn shows_totals(shown: Report, dues: [Due], value: Money?) -> Bool {
  is_total(shown.inherited, :inherited, dues, value)
    and is_total(shown.held, :held, dues, value)
    and is_total(shown.without_heir, :without_heir, dues, value)
    and cents(shown.left_by_rounding) >= 0
    and cents(value)
      == cents(shown.inherited.amount)
        + cents(shown.held.amount)
        + cents(shown.without_heir.amount)
        + cents(shown.left_by_rounding)
}

spec fn cents(amount: Money?) -> Int { amount?.units else 0 }

pub spec fn is_total(portion: Portion, outcome: Outcome, dues: [Due], value: Money?) -> Bool {
  cents(portion.amount) == parts_for(outcome, dues, cents(value)) and any sum: Fraction {
    portion.fraction.bytes == spelled(sum.above(), sum.below()) and adds_up(sum, outcome, dues)
  }
}

// Unlike an Int, this has no limit.
spec data Cut { parts: Int }

// Whether `sum` is the sum of the shares that have this outcome, over any common denominator.
pub spec fn adds_up(sum: Fraction, outcome: Outcome, dues: [Due]) -> Bool {
  every cut: Cut {
    if is_common_denominator(cut.parts, dues) {
      sum.comes_to(parts_for(outcome, dues, cut.parts), cut.parts)
    }
  }
}

pub proof fn one_more_adds_up(
  larger: Fraction,
  sum: Fraction,
  part: Fraction,
  dues: [Due],
  due: Due,
) {
  require adds_up(sum, due.outcome, dues) and due.outcome != :passed_down
  require fraction.is_sum(larger, sum, part) and part.above() == 1 and part.below() == due.one_in
  claim adds_up(larger, due.outcome, dues + [due])

  prove every cut: Cut {
    if is_common_denominator(cut.parts, dues + [due]) {
      larger.comes_to(parts_for(due.outcome, dues + [due], cut.parts), cut.parts)
    }
  } by {
    earlier = parts_for(due.outcome, dues, cut.parts)
    fraction.parts_add(larger, sum, part, earlier, cut.parts / due.one_in, cut.parts)
  }
}
