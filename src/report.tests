import ./family { Family, Status, add, deceased_id }
import ./model { Answer, Change, Model, Step }
import ./sample

fn summary(person: ShownPerson) -> Text {
  "{person.details.name}: {person.standing.name} {person.portion?.fraction else "-"} {person.at_most else "-"}"
}

test "the sample's standings, shares and best cases are as worked out by hand" {
  shown = of(sample.tree().deceased, none)
  expect shown.people.map(summary) == [
    "Edith Hale: passes_down 1 -",
    "Margaret Okafor: inherits 1/3 -",
    "Robert Hale: passes_down 1/3 -",
    "Anna Hale: inherits 1/9 1/6",
    "David Hale: passes_down 1/9 -",
    "Lily Hale: inherits 1/18 1/12",
    "Noah Hale: inherits 1/18 1/12",
    "Peter Hale: held 1/9 -",
    "Walter Hale: drops_out - -",
    "June Marsh: held 1/3 -",
    "Clara Marsh: waiting - 1/3",
  ]
  expect [shown.inherited.fraction, shown.held.fraction, shown.without_heir.fraction]
    == ["5/9", "4/9", "0"]
  expect shown.inherited.amount is none and shown.left_by_rounding is none
}

test "amounts are rounded down, and the odd cents are shown" {
  shown = of(sample.tree().deceased, 100.00)
  expect shown.inherited.amount == 55.54  // That's 33.33 + 11.11 + 5.55 + 5.55.
  expect shown.held.amount == 44.44 and shown.left_by_rounding == 0.02
}

test "children who are set aside aren't shown or asked about, but keep their branch alive" {
  var tree = Family("Edith")
  _ = add(edit tree, deceased_id, "Sue", :living)
  tom = add(edit tree, deceased_id, "Tom", :dead)
  _ = add(edit tree, tom, "Una", :living)
  tree.set_children_confirmed(deceased_id, true)
  tree.set_details(tom, Details { name: "Tom", status: :unknown })
  expect of(tree.deceased, none).people.map(summary)
    == ["Edith: passes_down 1 -", "Sue: inherits 1/2 -", "Tom: held 1/2 -"]
}

// ## Generated trees

// A real tree and a model, which are given the same changes.
data Twins { tree: Family = Family("Edith"), model: Model = Model() }

fn Twins.change(edit self, change: Change) {
  if @model.allows(change) {
    apply(edit @tree, change)
    @model.apply(change)
  } else {
    before = copy @tree
    expect apply(edit @tree, change) fails _
    expect @tree == before
  }
}

fn apply(edit tree: Family, change: Change) {
  match change {
    :add(parent, details) => _ = tree.add_child(parent, details)
    :set_confirmed(parent, is_confirmed) => tree.set_children_confirmed(parent, is_confirmed)
    :set_details(id, details) => tree.set_details(id, details)
    :remove(id) => tree.remove(id)
  }
}

data Drawn { parent: u8, status: Status, doubt: u8 }
type Children = List<Drawn> where it.size <= 30

// Most lists are confirmed, or few shares would get past the first generation.
fn grow(drawn: [Drawn]) -> Twins {
  var twins = Twins {}, dead_ids: List<Int> = [deceased_id]
  for i, child in drawn {
    twins.change(:add(dead_ids[child.parent % dead_ids.size], twins.model.new_child(child.status)))
    if child.status == :dead { dead_ids.push(i + 1) }
  }

  for id in dead_ids {
    twins.change(:set_confirmed(id, id == deceased_id or drawn[id - 1].doubt % 5 != 4))
  }

  twins
}

fn terms(written: Str) -> (Int, Int) {
  (above, below) = written.cut('/')
  (above.to_int() else never, below?.to_int() else 1)
}

fn Twins.expect_to_agree(self, cents: Int) {
  shown = of(@tree.deceased, Money.units(cents))
  @model.expect_report(shown, cents)
  [(a, b), (c, d), (e, f)] =
    [shown.inherited, shown.held, shown.without_heir].map(total => terms(total.fraction)) else never
  expect a * d * f + c * b * f + e * b * d == b * d * f
  expect shown.left_by_rounding is some(left) and 0 <= left.units < shown.people.size
}

type Steps = List<Step> where it.size <= 20

test "after any answers and corrections, the report matches the model, and its totals add up" (
  drawn: Children,
  steps: Steps,
  cents: u32,
) {
  var twins = grow(drawn)
  twins.expect_to_agree(cents)
  for step in steps {
    twins.change(twins.model.change_for(step))
    twins.expect_to_agree(cents)
  }
}

// Whether the first fraction is no larger than the second.
fn is_at_most(smaller: Str, larger: Str) -> Bool {
  ((a, b), (c, d)) = (terms(smaller), terms(larger))
  a * d <= c * b
}

// The page says "Settled" where there's no `at_most`.
fn promised(heir: ShownPerson) -> (Text, Text) {
  least = heir.portion?.fraction else "0"
  (least, heir.at_most else least)
}

type Answers = List<Answer> where it.size <= 30

// This doesn't ask the model for a share, so it would catch a mistake that's in both.
test "however the interview goes on, each share stays within what was promised" (
  drawn: Children,
  answers: Answers,
) {
  var twins = grow(drawn)
  for answer in answers {
    earlier = of(twins.tree.deceased, none).people
    twins.change(twins.model.answering(answer) else break)
    later = of(twins.tree.deceased, none).people
    for heir in earlier.filter(person => person.details.status == :living) {
      (was_least, was_most) = promised(heir)
      (least, most) = promised(later.first_where(person => person.id == heir.id) else never)
      expect is_at_most(was_least, least) and is_at_most(least, most) and is_at_most(most, was_most)
    }
  }
}

test "a share rises as far as was promised, if the open questions turn up nobody" (
  drawn: Children,
  steps: Steps,
) {
  var twins = grow(drawn)
  for step in steps { twins.change(twins.model.change_for(step)) }
  earlier = of(twins.tree.deceased, none).people.filter(person => person.details.status == :living)
  while twins.model.answering(Answer { question: 0, found: none }) is some(change) {
    twins.change(change)
  }

  // Those who were set aside may inherit too, but were promised nothing.
  heirs = of(twins.tree.deceased, none).people
    .filter(person => person.standing == :inherits and earlier.any(heir => heir.id == person.id))
  expect heirs.map(promised) == earlier.map(heir => (promised(heir).1, promised(heir).1))
}
