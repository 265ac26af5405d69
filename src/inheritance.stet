// The spec's rule of inheritance, and proofs of what it guarantees. None of this runs:
// shares.divide is proved to give the same answer as `division`.
import ./family { Person }
import ./shares { Outcome }

// One part in `one_in` of the estate reaches this person. Their Due is that part in money.
pub spec data Allotment { person_id: Int, outcome: Outcome, one_in: Int }

pub spec fn has_died_out(person: Person) -> Bool {
  person.details.status == :dead
    and person.are_children_confirmed
    and person.children.count(child => not has_died_out(child)) == 0
}

pub spec fn branches_left(person: Person) -> Int {
  person.children.count(child => not has_died_out(child))
}

pub spec fn outcome_for(person: Person) -> Outcome {
  match person.details.status {
    :living => :inherited
    :unknown => :held
    :dead => if person.are_children_confirmed { :passed_down } else { :held }
  }
}

// Children share equally, a dead child's share passes down in the same way, and a branch with no
// survivors drops out.
pub spec fn allot_branch(person: Person, one_in: Int) -> [Allotment] {
  if has_died_out(person) { return [] }
  own = Allotment { person_id: person.id, outcome: outcome_for(person), one_in }
  if own.outcome != :passed_down { return [own] }
  [own] + person.children.flat_map(child => allot_branch(child, one_in * branches_left(person)))
}

pub spec fn division(deceased: Person) -> [Allotment] {
  if not has_died_out(deceased) { return allot_branch(deceased, 1) }
  [Allotment { person_id: deceased.id, outcome: :without_heir, one_in: 1 }]
}
