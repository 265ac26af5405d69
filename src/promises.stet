// What an executor can rely on when she pays out from a report, however the open questions are
// answered afterward. None of this runs.
import ./best_case
import ./faithful { is_one_in, shows, shows_best_case, shows_everyone, shows_share }
import ./family { Person, has_distinct_ids, keeps_facts }
import ./fraction { spelled }
import ./guarantees { line_of }
import ./inheritance { Allotment, division, has_died_out }
import ./report { Money, Report, ShownPerson }

// An heir still inherits, and no less than they were shown.
spec fn never_falls(shown_person: ShownPerson, value: Money?, later: [Allotment]) -> Bool {
  if shown_person.standing != :inherits { return true }
  portion = shown_person.portion else return false
  any shown: Allotment {
    is_one_in(portion, shown.one_in, value) and any allotment in later {
      goes_to(allotment, shown_person) and 0 < allotment.one_in <= shown.one_in
    }
  }
}

// "Settled" and "No open question can change this share": the fraction and the amount are final.
spec fn stays_settled(shown_person: ShownPerson, value: Money?, later: [Allotment]) -> Bool {
  if shown_person.standing != :inherits or shown_person.at_most is not none { return true }
  portion = shown_person.portion else return false
  any allotment in later {
    goes_to(allotment, shown_person) and is_one_in(portion, allotment.one_in, value)
  }
}

// "May rise to": it rises no further.
spec fn stays_under_limit(shown_person: ShownPerson, later: [Allotment]) -> Bool {
  limit = shown_person.at_most else return true
  any most: Allotment {
    limit.bytes == spelled(1, most.one_in) and every allotment in later {
      if goes_to(allotment, shown_person) { allotment.one_in >= most.one_in }
    }
  }
}

// "May rise to": it does rise that far.
spec fn reaches_limit(shown_person: ShownPerson, later: [Allotment]) -> Bool {
  limit = shown_person.at_most else return true
  any allotment in later {
    goes_to(allotment, shown_person) and limit.bytes == spelled(1, allotment.one_in)
  }
}

spec fn goes_to(allotment: Allotment, shown_person: ShownPerson) -> Bool {
  allotment.person_id == shown_person.id and allotment.outcome == :inherited
}

pub spec fn are_kept(shown: Report, deceased: Person, value: Money?) -> Bool {
  raises_no_false_hope(shown, deceased) and every later: Person {
    if keeps_facts(deceased, later) and has_distinct_ids(later) {
      every shown_person in shown.people { are_kept_to(shown_person, value, division(later)) }
    }
  }
}

spec fn raises_no_false_hope(shown: Report, deceased: Person) -> Bool {
  any later: Person {
    keeps_facts(deceased, later)
      and has_distinct_ids(later)
      and every shown_person in shown.people { reaches_limit(shown_person, division(later)) }
  }
}

spec fn are_kept_to(shown_person: ShownPerson, value: Money?, later: [Allotment]) -> Bool {
  opaque
  never_falls(shown_person, value, later)
    and stays_settled(shown_person, value, later)
    and stays_under_limit(shown_person, later)
}

pub proof fn a_faithful_report_keeps_them(
  shown: Report,
  deceased: Person,
  closed: Person,
  value: Money?,
) {
  require shows_everyone(shown, deceased, closed, value) and has_distinct_ids(deceased)
  claim are_kept(shown, deceased, value)

  best_case.finding_nobody_is_an_answer(deceased, closed)
  prove every i, shown_person in shown.people { reaches_limit(shown_person, division(closed)) } by {
    finding_nobody_reaches_the_limit(shown_person, line_of(deceased)[i], deceased, closed, value)
  }

  prove every later: Person {
    if keeps_facts(deceased, later) and has_distinct_ids(later) {
      every shown_person in shown.people { are_kept_to(shown_person, value, division(later)) }
    }
  } by {
    prove every i, shown_person in shown.people {
      are_kept_to(shown_person, value, division(later))
    } by {
      a_shown_person_keeps_them(shown_person, line_of(deceased)[i], deceased, closed, later, value)
    }
  }
}

proof fn finding_nobody_reaches_the_limit(
  shown_person: ShownPerson,
  person: Person,
  deceased: Person,
  closed: Person,
  value: Money?,
) {
  require line_of(deceased).has(person)
    and shows(shown_person, person, division(deceased), division(closed), value)
  require best_case.finds_nobody(deceased, closed)
  claim reaches_limit(shown_person, division(closed))

  best_case.nobody_is_left_waiting(deceased, closed, 1)
}

proof fn a_shown_person_keeps_them(
  shown_person: ShownPerson,
  person: Person,
  deceased: Person,
  closed: Person,
  later: Person,
  value: Money?,
) {
  require line_of(deceased).has(person)
    and shows(shown_person, person, division(deceased), division(closed), value)
  require best_case.finds_nobody(deceased, closed) and keeps_facts(deceased, later)
  require has_distinct_ids(deceased) and has_distinct_ids(later)
  claim are_kept_to(shown_person, value, division(later))

  prove (shown_person.id, shown_person.details) == (person.id, person.details)
  prove shows_share(shown_person, has_died_out(person), division(deceased), value)
  prove shows_best_case(shown_person, division(deceased), division(closed))

  guarantees.keeping_facts_only_answers(deceased, later)
  guarantees.answers_lower_no_share(deceased, later)
  prove never_falls(shown_person, value, division(later))
  prove if shown_person.standing == :inherits { person.details.status == :living } by {
    guarantees.an_heirs_id_is_a_living_persons(deceased, person)
  }

  best_case.nobody_is_left_waiting(deceased, closed, 1)
  best_case.no_answers_beat_it(deceased, closed, later, shown_person.id)
  prove stays_settled(shown_person, value, division(later))
  prove stays_under_limit(shown_person, division(later))
}
