// What it means for a report to be true to the rule of inheritance. None of this runs: report.of is
// proved to give such a report.
import ./best_case { finds_nobody }
import ./family { Person }
import ./fraction { Fraction, spelled }
import ./guarantees { is_common_denominator, line_of, parts_for }
import ./inheritance { Allotment, division, has_died_out, outcome_for }
import ./report { Money, Portion, Report, ShownPerson, Standing }
import ./shares { Outcome }

// ## Each person

// `closed` is the tree as it would be if the open questions found nobody.
pub spec fn shows_everyone(shown: Report, deceased: Person, closed: Person, value: Money?) -> Bool {
  finds_nobody(deceased, closed)
    and shows_each(shown.people, line_of(deceased), division(deceased), division(closed), value)
}

pub spec fn shows_each(
  shown: [ShownPerson],
  people: [Person],
  allotments: [Allotment],
  best: [Allotment],
  value: Money?,
) -> Bool {
  shown.size == people.size
    and every i, it in shown { shows(it, people[i], allotments, best, value) }
}

pub spec fn shows(
  shown: ShownPerson,
  person: Person,
  allotments: [Allotment],
  best: [Allotment],
  value: Money?,
) -> Bool {
  opaque
  (shown.id, shown.details) == (person.id, person.details)
    and shown.has_open_question == (outcome_for(person) == :held)
    and shows_share(shown, has_died_out(person), allotments, value)
    and shows_best_case(shown, allotments, best)
}

pub spec fn shows_share(
  shown: ShownPerson,
  is_extinct: Bool,
  allotments: [Allotment],
  value: Money?,
) -> Bool {
  if every allotment in allotments { allotment.person_id != shown.id } {
    return shown.portion is none
      and shown.standing == if is_extinct { :drops_out } else { :waiting }
  }

  every allotment in allotments {
    if allotment.person_id == shown.id {
      shown.standing == standing_for(allotment)
        and shown.portion is some(portion)
        and is_one_in(portion, allotment.one_in, value)
    }
  }
}

spec fn standing_for(allotment: Allotment) -> Standing {
  match allotment.outcome {
    :inherited => :inherits
    :held => :held
    :passed_down => :passes_down
    :without_heir => :without_heir
  }
}

pub spec fn is_one_in(portion: Portion, one_in: Int, value: Money?) -> Bool {
  portion.fraction.bytes == spelled(1, one_in) and match value {
    some(whole) =>
      portion.amount is some(amount) and one_in > 0 and amount.units == whole.units / one_in
    none => portion.amount is none
  }
}

// A living person's best case is shown, unless it's what they inherit already.
pub spec fn shows_best_case(
  shown: ShownPerson,
  allotments: [Allotment],
  best: [Allotment],
) -> Bool {
  if shown.details.status != :living { return shown.at_most is none }
  every most in best {
    if most.person_id == shown.id {
      if shown.at_most is some(text) {
        text.bytes == spelled(1, most.one_in)
      } else {
        allotments.has(most)
      }
    }
  }
}

// ## The totals

pub spec fn shows_totals(shown: Report, allotments: [Allotment], value: Money?) -> Bool {
  is_total(shown.inherited, :inherited, allotments, value)
    and is_total(shown.held, :held, allotments, value)
    and is_total(shown.without_heir, :without_heir, allotments, value)
    and cents(shown.left_by_rounding) >= 0
    and cents(value)
      == cents(shown.inherited.amount)
        + cents(shown.held.amount)
        + cents(shown.without_heir.amount)
        + cents(shown.left_by_rounding)
}

spec fn cents(amount: Money?) -> Int { amount?.units else 0 }

pub spec fn is_total(
  portion: Portion,
  outcome: Outcome,
  allotments: [Allotment],
  value: Money?,
) -> Bool {
  cents(portion.amount) == parts_for(outcome, allotments, cents(value)) and any sum: Fraction {
    portion.fraction.bytes == spelled(sum.above(), sum.below())
      and adds_up(sum, outcome, allotments)
  }
}

// Unlike an Int, this has no limit.
spec data Cut { parts: Int }

// Whether `sum` is the sum of the shares that have this outcome, over any common denominator.
pub spec fn adds_up(sum: Fraction, outcome: Outcome, allotments: [Allotment]) -> Bool {
  every cut: Cut {
    if is_common_denominator(cut.parts, allotments) {
      sum.comes_to(parts_for(outcome, allotments, cut.parts), cut.parts)
    }
  }
}

pub proof fn one_more_adds_up(
  larger: Fraction,
  sum: Fraction,
  part: Fraction,
  allotments: [Allotment],
  allotment: Allotment,
) {
  require adds_up(sum, allotment.outcome, allotments) and allotment.outcome != :passed_down
  require fraction.is_sum(larger, sum, part)
    and part.above() == 1
    and part.below() == allotment.one_in
  claim adds_up(larger, allotment.outcome, allotments + [allotment])

  prove every cut: Cut {
    if is_common_denominator(cut.parts, allotments + [allotment]) {
      larger.comes_to(parts_for(allotment.outcome, allotments + [allotment], cut.parts), cut.parts)
    }
  } by {
    earlier = parts_for(allotment.outcome, allotments, cut.parts)
    fraction.parts_add(larger, sum, part, earlier, cut.parts / allotment.one_in, cut.parts)
  }
}
