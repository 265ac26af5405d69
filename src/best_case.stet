// How far a share can rise. An heir's *best case* is their share if the open questions turn up no
// other survivor, and this proves that no answers give them more. None of this runs.
import ./family { Person, id_count, keeps_facts }
import ./guarantees { line_of }
import ./inheritance { Allotment, allot_branch, branches_left, division, has_died_out, outcome_for }

// Whether `closed` is this branch once each unknown person has died, and each list of children has
// been confirmed as it stands. That brings back anyone who was set aside under an unknown person.
pub spec fn finds_nobody(open: Person, closed: Person) -> Bool {
  closed.id == open.id
    and outcome_for(closed)
      == (if open.details.status == :living { :inherited } else { :passed_down })
    and closed.children.size == open.children.size
    and every i, child in closed.children { finds_nobody(open.children[i], child) }
}

// ## The best case can happen, and every living person inherits in it

pub proof fn finding_nobody_is_an_answer(open: Person, closed: Person) {
  require finds_nobody(open, closed)
  claim keeps_facts(open, closed)
  claim every id: Int { id_count(closed, id) <= id_count(open, id) }

  prove every i, child in closed.children {
    keeps_facts(open.children[i], child)
      and every id: Int { id_count(child, id) <= id_count(open.children[i], id) }
  } by {
    finding_nobody_is_an_answer(open.children[i], child)
  }
}

pub spec fn all_living_inherit(people: [Person], allotments: [Allotment]) -> Bool {
  every person in people {
    if person.details.status == :living {
      any allotment in allotments {
        allotment.person_id == person.id and allotment.outcome == :inherited
      }
    }
  }
}

pub proof fn nobody_is_left_waiting(open: Person, closed: Person, one_in: Int) {
  require finds_nobody(open, closed)
  claim all_living_inherit(line_of(open), allot_branch(closed, one_in))

  if open.details.status == :dead {
    each_one_in = one_in * branches_left(closed)
    no_child_is_left_waiting(open.children, closed.children, each_one_in)
    below = closed.children.flat_map(child => allot_branch(child, each_one_in))
    if has_died_out(closed) { prove below.size == 0 }
  }
}

proof fn no_child_is_left_waiting(open: [Person], closed: [Person], one_in: Int) {
  require open.size == closed.size and every i, child in closed { finds_nobody(open[i], child) }
  claim all_living_inherit(
    open.flat_map(child => line_of(child)),
    closed.flat_map(child => allot_branch(child, one_in)),
  )

  if open.size > 0 {
    last = open.size - 1
    no_child_is_left_waiting(open[..last], closed[..last], one_in)
    nobody_is_left_waiting(open[last], closed[last], one_in)
  }
}

// ## No answers beat the best case

// Whether this person gets no more from `actual` than they inherit in `best`.
pub spec fn gets_no_more(id: Int, actual: [Allotment], best: [Allotment]) -> Bool {
  every most in best {
    if most.person_id == id and most.outcome == :inherited {
      every allotment in actual {
        if allotment.person_id == id { allotment.one_in >= most.one_in }
      }
    }
  }
}

pub proof fn no_answers_beat_it(open: Person, closed: Person, later: Person, id: Int) {
  require finds_nobody(open, closed) and keeps_facts(open, later) and id_count(later, id) <= 1
  claim gets_no_more(id, division(later), division(closed))

  survivors_stay(open, closed, later)
  branch_gets_no_more(open, closed, later, 1, 1, id)
}

spec fn inherits(id: Int, allotments: [Allotment]) -> Bool {
  any allotment in allotments {
    allotment.person_id == id and allotment.outcome == :inherited
  }
}

proof fn branch_gets_no_more(
  open: Person,
  closed: Person,
  later: Person,
  best_one_in: Int,
  one_in: Int,
  id: Int,
) {
  require finds_nobody(open, closed) and keeps_facts(open, later)
  require 0 < best_one_in <= one_in and id_count(later, id) <= 1
  claim if inherits(id, allot_branch(closed, best_one_in)) { id_count(later, id) == 1 }
  claim gets_no_more(id, allot_branch(later, one_in), allot_branch(closed, best_one_in))

  if open.details.status != :living and not has_died_out(closed) {
    survivors_stay(open, closed, later)
    each_best = best_one_in * branches_left(closed)
    each_is = one_in * branches_left(later)

    // The best case splits a share among the fewest branches.
    prove 0 < each_best <= each_is
    branches_get_no_more(open.children, closed.children, later.children, each_best, each_is, id)
  }
}

proof fn branches_get_no_more(
  open: [Person],
  closed: [Person],
  later: [Person],
  best_one_in: Int,
  one_in: Int,
  id: Int,
) {
  spec best = closed.flat_map(child => allot_branch(child, best_one_in))

  require open.size == closed.size <= later.size
  require every i, child in open {
    finds_nobody(child, closed[i]) and keeps_facts(child, later[i])
  }

  require 0 < best_one_in <= one_in and later.sum(child => id_count(child, id)) <= 1

  claim if inherits(id, best) { later.sum(child => id_count(child, id)) == 1 }
  claim gets_no_more(id, later.flat_map(child => allot_branch(child, one_in)), best)

  if open.size > 0 {
    branch_gets_no_more(open[0], closed[0], later[0], best_one_in, one_in, id)
    branches_get_no_more(open[1..], closed[1..], later[1..], best_one_in, one_in, id)
    guarantees.branch_has_one_allotment_each(later[0], one_in, id)
    guarantees.branches_have_one_allotment_each(later[1..], one_in, id)
  }
}

proof fn survivors_stay(open: Person, closed: Person, later: Person) {
  require finds_nobody(open, closed) and keeps_facts(open, later)
  claim branches_left(closed) <= branches_left(later)
  claim if has_died_out(later) { has_died_out(closed) }

  prove every i, child in closed.children {
    if has_died_out(later.children[i]) { has_died_out(child) }
  } by {
    survivors_stay(open.children[i], child, later.children[i])
  }

  prove every n in 0..=closed.children.size {
    closed.children[..n].count(child => not has_died_out(child))
      <= later.children[..n].count(child => not has_died_out(child))
  }
}
