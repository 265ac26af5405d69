// What the rule of inheritance guarantees, proved for every tree. Numbers in a proof have no limit.
import ./family { Person, has_distinct_ids, id_count, keeps_facts }
import ./inheritance { Allotment, allot_branch, branches_left, division, has_died_out, outcome_for }
import ./shares { Outcome }

// ## The shares add up to the whole estate

// Whether an estate that's cut into `parts` gives each share a whole number of them.
pub spec fn is_common_denominator(parts: Int, allotments: [Allotment]) -> Bool {
  every allotment in allotments { allotment.one_in > 0 and parts % allotment.one_in == 0 }
}

pub spec fn parts_kept(allotment: Allotment, parts: Int) -> Int {
  if allotment.outcome == :passed_down or allotment.one_in <= 0 {
    0
  } else {
    parts / allotment.one_in
  }
}

// Over any common denominator, the numerators add up to that denominator.
pub proof fn shares_add_up(deceased: Person, parts: Int) {
  require parts > 0 and is_common_denominator(parts, division(deceased))
  claim division(deceased).sum(allotment => parts_kept(allotment, parts)) == parts

  if not has_died_out(deceased) { branch_adds_up(deceased, 1, parts) }
}

proof fn branch_adds_up(person: Person, one_in: Int, parts: Int) {
  require parts > 0 and one_in > 0 and is_common_denominator(parts, allot_branch(person, one_in))
  claim allot_branch(person, one_in).sum(allotment => parts_kept(allotment, parts)) * one_in
    == if has_died_out(person) { 0 } else { parts }

  if not has_died_out(person) and outcome_for(person) == :passed_down {
    branches_add_up(person.children, one_in * branches_left(person), parts)
  }
}

proof fn branches_add_up(children: [Person], one_in: Int, parts: Int) {
  require parts > 0 and one_in > 0
  require is_common_denominator(parts, children.flat_map(child => allot_branch(child, one_in)))
  claim children
        .flat_map(child => allot_branch(child, one_in))
        .sum(allotment => parts_kept(allotment, parts))
      * one_in
    == children.count(child => not has_died_out(child)) * parts

  if children.size > 0 {
    branches_add_up(children[..children.size - 1], one_in, parts)
    branch_adds_up(children[children.size - 1], one_in, parts)
  }
}

// How many of an estate's parts, or of its cents, end up with this outcome.
pub spec fn parts_for(outcome: Outcome, allotments: [Allotment], parts: Int) -> Int {
  allotments.sum(allotment => if allotment.outcome == outcome {
    parts_kept(allotment, parts)
  } else {
    0
  })
}

spec fn parts_in_totals(allotments: [Allotment], parts: Int) -> Int {
  claim result == allotments.sum(allotment => parts_kept(allotment, parts))

  parts_for(:inherited, allotments, parts)
    + parts_for(:held, allotments, parts)
    + parts_for(:without_heir, allotments, parts)
}

pub proof fn totals_add_up(deceased: Person, parts: Int) {
  require parts > 0 and is_common_denominator(parts, division(deceased))
  claim parts_in_totals(division(deceased), parts) == parts

  shares_add_up(deceased, parts)
}

// ## Rounded amounts never come to more than the estate has

pub proof fn no_cent_is_made_up(deceased: Person, cents: Int) {
  require cents >= 0
  claim parts_in_totals(division(deceased), cents) <= cents

  branch_makes_up_no_cent(deceased, 1, cents)
}

proof fn branch_makes_up_no_cent(person: Person, one_in: Int, cents: Int) {
  require cents >= 0 and one_in > 0
  claim allot_branch(person, one_in).sum(allotment => parts_kept(allotment, cents)) * one_in
    <= cents

  if not has_died_out(person) and outcome_for(person) == :passed_down {
    branches_make_up_no_cent(person.children, one_in * branches_left(person), cents)
  }
}

proof fn branches_make_up_no_cent(children: [Person], one_in: Int, cents: Int) {
  require cents >= 0 and one_in > 0
  claim children
        .flat_map(child => allot_branch(child, one_in))
        .sum(allotment => parts_kept(allotment, cents))
      * one_in
    <= children.count(child => not has_died_out(child)) * cents

  if children.size > 0 {
    branches_make_up_no_cent(children[..children.size - 1], one_in, cents)
    branch_makes_up_no_cent(children[children.size - 1], one_in, cents)
  }
}

// ## Nobody has two shares

pub proof fn nobody_has_two_shares(deceased: Person) {
  require has_distinct_ids(deceased)
  claim division(deceased).all_distinct(allotment => allotment.person_id)

  prove every allotment in division(deceased) {
    division(deceased).count(other => other.person_id == allotment.person_id) <= 1
  } by {
    allotments_fit_people(deceased, 1)
    branch_has_one_allotment_each(deceased, 1, allotment.person_id)
  }
}

pub proof fn branch_has_one_allotment_each(head: Person, one_in: Int, id: Int) {
  claim allot_branch(head, one_in).count(allotment => allotment.person_id == id)
    <= id_count(head, id)

  branches_have_one_allotment_each(head.children, one_in * branches_left(head), id)
}

pub proof fn branches_have_one_allotment_each(children: [Person], one_in: Int, id: Int) {
  claim children
      .flat_map(child => allot_branch(child, one_in))
      .count(allotment => allotment.person_id == id)
    <= children.sum(child => id_count(child, id))

  if children.size > 0 {
    branches_have_one_allotment_each(children[..children.size - 1], one_in, id)
    branch_has_one_allotment_each(children[children.size - 1], one_in, id)
  }
}

// ## Only the living inherit, and only a branch with nobody left drops out

// Everyone whom the inheritance can reach: the person, and the children of each one who is dead.
pub spec fn line_of(person: Person) -> [Person] {
  if person.details.status != :dead { return [person] }
  [person] + person.children.flat_map(child => line_of(child))
}

spec fn may_be_living(person: Person) -> Bool {
  person.details.status != :dead or not person.are_children_confirmed
}

pub proof fn only_the_living_inherit(deceased: Person) {
  claim every allotment in division(deceased) {
    allotment.one_in > 0
      and if allotment.outcome == :inherited {
        any person in line_of(deceased) {
          person.id == allotment.person_id and person.details.status == :living
        }
      }
  }

  allotments_fit_people(deceased, 1)
}

// So whoever is shown as inheriting is living, although shares are matched to people by id.
pub proof fn an_heirs_id_is_a_living_persons(deceased: Person, person: Person) {
  require has_distinct_ids(deceased) and line_of(deceased).has(person)
  claim every allotment in division(deceased) {
    if allotment.person_id == person.id and allotment.outcome == :inherited {
      person.details.status == :living
    }
  }

  only_the_living_inherit(deceased)
  line_has_everyone_once(deceased, person.id)
}

proof fn line_has_everyone_once(head: Person, id: Int) {
  claim line_of(head).count(person => person.id == id) <= id_count(head, id)

  lines_have_everyone_once(head.children, id)
}

proof fn lines_have_everyone_once(children: [Person], id: Int) {
  claim children.flat_map(child => line_of(child)).count(person => person.id == id)
    <= children.sum(child => id_count(child, id))

  if children.size > 0 {
    lines_have_everyone_once(children[..children.size - 1], id)
    line_has_everyone_once(children[children.size - 1], id)
  }
}

proof fn allotments_fit_people(head: Person, one_in: Int) {
  require one_in > 0
  claim every allotment in allot_branch(head, one_in) {
    allotment.one_in > 0 and any person in line_of(head) {
      person.id == allotment.person_id and outcome_for(person) == allotment.outcome
    }
  }

  if not has_died_out(head) and outcome_for(head) == :passed_down {
    prove every child in head.children {
      every allotment in allot_branch(child, one_in * branches_left(head)) {
        allotment.one_in > 0 and any person in line_of(child) {
          person.id == allotment.person_id and outcome_for(person) == allotment.outcome
        }
      }
    } by {
      allotments_fit_people(child, one_in * branches_left(head))
    }
  }
}

pub proof fn without_heir_only_if_nobody_is_left(deceased: Person) {
  claim (any allotment in division(deceased) { allotment.outcome == :without_heir })
    == every person in line_of(deceased) { not may_be_living(person) }

  allotments_fit_people(deceased, 1)
  dies_out_only_if_nobody_is_left(deceased)
}

pub proof fn dies_out_only_if_nobody_is_left(head: Person) {
  claim has_died_out(head) == every person in line_of(head) { not may_be_living(person) }

  prove every child in head.children {
    has_died_out(child) == every person in line_of(child) { not may_be_living(person) }
  } by {
    dies_out_only_if_nobody_is_left(child)
  }
}

// ## An answer never lowers an heir's share

// Whether `later` differs from `earlier` only where a question was open.
spec fn only_answers(earlier: Person, later: Person) -> Bool {
  if outcome_for(earlier) == :held { return true }
  if later.id != earlier.id or outcome_for(later) != outcome_for(earlier) { return false }
  outcome_for(earlier) == :inherited
    or (later.children.size == earlier.children.size
      and every i, child in earlier.children { only_answers(child, later.children[i]) })
}

// The edits in family.stet each claim when they keep the facts.
pub proof fn keeping_facts_only_answers(earlier: Person, later: Person) {
  require keeps_facts(earlier, later)
  claim only_answers(earlier, later)

  if outcome_for(earlier) == :passed_down {
    prove every i, child in earlier.children { only_answers(child, later.children[i]) } by {
      keeping_facts_only_answers(child, later.children[i])
    }
  }
}

// So what's proved of one answer is proved of any number of them.
pub proof fn facts_stay_kept(first: Person, second: Person, third: Person) {
  require keeps_facts(first, second) and keeps_facts(second, third)
  claim keeps_facts(first, third)

  if first.details.status == :dead {
    prove every i, child in first.children { keeps_facts(child, third.children[i]) } by {
      facts_stay_kept(child, second.children[i], third.children[i])
    }
  }
}

pub spec fn no_heir_loses(earlier: [Allotment], later: [Allotment]) -> Bool {
  every was in earlier {
    if was.outcome == :inherited {
      any now in later {
        now.person_id == was.person_id
          and now.outcome == :inherited
          and 0 < now.one_in <= was.one_in
      }
    }
  }
}

pub proof fn answers_lower_no_share(earlier: Person, later: Person) {
  require only_answers(earlier, later)
  claim no_heir_loses(division(earlier), division(later))

  branch_loses_nothing(earlier, later, 1, 1)
}

proof fn branch_loses_nothing(earlier: Person, later: Person, was_one_in: Int, one_in: Int) {
  require only_answers(earlier, later) and 0 < one_in <= was_one_in
  claim no_heir_loses(allot_branch(earlier, was_one_in), allot_branch(later, one_in))

  if outcome_for(earlier) == :passed_down and not has_died_out(earlier) {
    no_branch_comes_back(earlier, later)
    each_was = was_one_in * branches_left(earlier)
    each_is = one_in * max(1, branches_left(later))

    // After an answer, a share is split among no more branches than before.
    prove 0 < each_is <= each_was
    branches_lose_nothing(earlier.children, later.children, each_was, each_is)
    below = later.children.flat_map(child => allot_branch(child, each_is))
    if has_died_out(later) {
      prove below.size == 0
    } else {
      prove allot_branch(later, one_in)[1..] == below
    }
  }
}

proof fn branches_lose_nothing(earlier: [Person], later: [Person], was_one_in: Int, one_in: Int) {
  require later.size == earlier.size and 0 < one_in <= was_one_in
  require every i, child in earlier { only_answers(child, later[i]) }
  claim no_heir_loses(
    earlier.flat_map(child => allot_branch(child, was_one_in)),
    later.flat_map(child => allot_branch(child, one_in)),
  )

  if earlier.size > 0 {
    last = earlier.size - 1
    branches_lose_nothing(earlier[..last], later[..last], was_one_in, one_in)
    branch_loses_nothing(earlier[last], later[last], was_one_in, one_in)
  }
}

proof fn no_branch_comes_back(earlier: Person, later: Person) {
  require only_answers(earlier, later)
  claim if outcome_for(earlier) == :passed_down { branches_left(later) <= branches_left(earlier) }
  claim if has_died_out(earlier) { has_died_out(later) }

  if outcome_for(earlier) == :passed_down {
    prove every i, child in earlier.children {
      if has_died_out(child) { has_died_out(later.children[i]) }
    } by {
      no_branch_comes_back(child, later.children[i])
    }
  }
}
