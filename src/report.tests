import ./family { Family, Status, add, deceased_id }
import ./sample

fn summary(entry: Entry) -> Text {
  "{entry.details.name}: {entry.standing.name} {entry.portion?.fraction else "-"} {entry.at_most else "-"}"
}

test "the sample's standings, shares and best cases are as worked out by hand" {
  shown = of(sample.tree().deceased, none)
  expect shown.people.map(summary) == [
    "Edith Hale: passes_down 1 -",
    "Margaret Okafor: inherits 1/3 -",
    "Robert Hale: passes_down 1/3 -",
    "Anna Hale: inherits 1/9 1/6",
    "David Hale: passes_down 1/9 -",
    "Lily Hale: inherits 1/18 1/12",
    "Noah Hale: inherits 1/18 1/12",
    "Peter Hale: held 1/9 -",
    "Walter Hale: drops_out - -",
    "June Marsh: held 1/3 -",
    "Clara Marsh: waiting - 1/3",
  ]
  expect [shown.inherited.fraction, shown.held.fraction, shown.without_heir.fraction]
    == ["5/9", "4/9", "0"]
  expect shown.inherited.amount is none and shown.left_by_rounding is none
}

test "amounts are rounded down, and the odd cents are shown" {
  shown = of(sample.tree().deceased, 100.00)
  expect shown.inherited.amount == 55.54  // That's 33.33 + 11.11 + 5.55 + 5.55.
  expect shown.held.amount == 44.44 and shown.left_by_rounding == 0.02
}

test "children who are set aside aren't shown, asked about or counted in a best case" {
  var tree = Family("Edith")
  _ = add(edit tree, deceased_id, "Sue", :living)
  tom = add(edit tree, deceased_id, "Tom", :dead)
  _ = add(edit tree, tom, "Una", :living)
  tree.set_children_confirmed(deceased_id, true)
  tree.set_details(tom, Details { name: "Tom", status: :unknown })
  expect of(tree.deceased, none).people.map(summary)
    == ["Edith: passes_down 1 -", "Sue: inherits 1/2 1", "Tom: held 1/2 -"]
}

// ## Against a model, which keeps a flat list and works upward from each person

data Drawn { parent: u8, status: Status, doubt: u8 }
data Row { parent: Int?, status: Status, is_confirmed: Bool }

fn survives(rows: [Row], id: Int) -> Bool {
  rows[id].status != :dead or not rows[id].is_confirmed or surviving_children(rows, id) > 0
}

fn surviving_children(rows: [Row], id: Int) -> Int {
  var count = 0
  for child, row in rows {
    if row.parent == id and survives(rows, child) { count += 1 }
  }

  count
}

fn model_one_in(rows: [Row], id: Int) -> Int? {
  parent = rows[id].parent else return 1
  if not survives(rows, id) or not rows[parent].is_confirmed { return none }
  (try model_one_in(rows, parent)) * surviving_children(rows, parent)
}

fn grow(drawn: [Drawn]) -> (Family, List<Row>) {
  var tree = Family("Edith"), dead_ids: List<Int> = [deceased_id]
  var rows: List<Row> = [Row { parent: none, status: :dead, is_confirmed: true }]
  for child in drawn {
    parent = dead_ids[child.parent % dead_ids.size]
    id = add(edit tree, parent, "Child {rows.size}", child.status)
    rows.push(Row { parent, status: child.status, is_confirmed: child.doubt % 5 != 4 })
    if child.status == :dead { dead_ids.push(id) }
  }

  for id in dead_ids { tree.set_children_confirmed(id, rows[id].is_confirmed) }
  (tree, rows)
}

fn terms(portion: Portion) -> (Int, Int) {
  (above, below) = portion.fraction.cut('/')
  (above.to_int() else never, below?.to_int() else 1)
}

type Children = List<Drawn> where it.size <= 30

test "any tree's shares match the model, and its totals add up as they're written" (
  drawn: Children,
  cents: u32,
) {
  (tree, rows) = grow(drawn)
  shown = of(tree.deceased, Money.units(cents))
  expect shown.people.size == rows.size
  for entry in shown.people {
    one_in = model_one_in(rows, entry.id)
    expect entry.parent_id == rows[entry.id].parent
    expect entry.portion.map(terms) == one_in.map(it => (1, it))
    expect entry.portion?.amount == one_in.map(it => Money.units(cents / it))
  }

  ((a, b), (c, d), (e, f)) = (terms(shown.inherited), terms(shown.held), terms(shown.without_heir))
  expect a * d * f + c * b * f + e * b * d == b * d * f
  expect shown.left_by_rounding is some(left) and 0 <= left.units < rows.size
}
