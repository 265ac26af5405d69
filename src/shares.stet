// Divides an estate. inheritance.stet states the rule that this follows, and proves what that
// rule guarantees.
import big { Nat }
import ./family { Person }
import ./inheritance { Allotment, allot_branch }

// A share that's `passed_down` is counted again among that person's descendants.
pub type Outcome = inherited | held | without_heir | passed_down

// Equal splits only ever give one part in so many. That number can outgrow an Int.
pub data Share { person_id: Int, outcome: Outcome, one_in: Nat }

pub spec fn as_allotment(share: Share) -> Allotment {
  Allotment { person_id: share.person_id, outcome: share.outcome, one_in: share.one_in.value() }
}

// Returns a share for everyone whom any of the estate reaches, with parents before their children.
pub fn divide(deceased: Person) -> List<Share> {
  claim result.map(as_allotment) == inheritance.division(deceased)

  whole = Nat.from_u64(1)
  if may_have_heir(deceased) { return pass_to(deceased, whole) }
  [Share { person_id: deceased.id, outcome: :without_heir, one_in: whole }]
}

fn pass_to(person: Person, one_in: Nat) -> List<Share> {
  proved require not inheritance.has_died_out(person)
  claim result.map(as_allotment) == allot_branch(person, one_in.value())

  if person.is_living() {
    return [Share { person_id: person.id, outcome: :inherited, one_in }]
  }

  if person.has_open_question() {
    return [Share { person_id: person.id, outcome: :held, one_in }]
  }

  each_one_in = one_in.mul(Nat.from_u64(u64(person.children.count(may_have_heir))))
  [Share { person_id: person.id, outcome: :passed_down, one_in }]
    + pass_to_each(person.children, each_one_in)
}

fn pass_to_each(children: [Person], one_in: Nat) -> List<Share> {
  claim result.map(as_allotment) == children.flat_map(child => allot_branch(child, one_in.value()))

  var shares = List<Share>()
  for child in children {
    if may_have_heir(child) { shares.append(pass_to(child, one_in)) }
  }

  shares
}

// Whether this person or a descendant is living, or may yet turn out to be.
pub fn may_have_heir(person: Person) -> Bool {
  claim result != inheritance.has_died_out(person)

  person.is_living()
    or person.has_open_question()
    or person.children.any(child => may_have_heir(child))
}
