import ./family { Details, Status }

fn leaf(id: Int, status: Status) -> Person {
  Person { id, details: Details { name: "Someone", status } }
}

fn dead(id: Int, children: List<Person> = []) -> Person {
  Person { ..leaf(id, :dead), children, are_children_confirmed: true }
}

// Lists where the estate ends up.
fn divided(deceased: Person) -> List<Text> {
  divide(deceased)
    .filter(share => share.outcome != :passed_down)
    .map(share => "{share.person_id} {share.outcome.name} 1/{share.one_in}")
}

test "grandchildren share their parent's part, and not the whole" {
  tree =
    dead(0, [leaf(1, :living), dead(2, [leaf(3, :living), leaf(4, :living), leaf(5, :living)])])
  expect divided(tree)
    == ["1 inherited 1/2", "3 inherited 1/6", "4 inherited 1/6", "5 inherited 1/6"]
}

test "cousins share by branch, even if every child has died" {
  tree = dead(0, [dead(1, [leaf(2, :living)]), dead(3, [leaf(4, :living), leaf(5, :living)])])
  expect divided(tree) == ["2 inherited 1/2", "4 inherited 1/4", "5 inherited 1/4"]
}

test "a branch with no survivors drops out, however deep it goes" {
  tree = dead(0, [leaf(1, :living), dead(2, [dead(3), dead(4, [dead(5)])]), leaf(6, :living)])
  expect divided(tree) == ["1 inherited 1/2", "6 inherited 1/2"]
}

test "one unknown descendant keeps a branch in" {
  tree = dead(0, [leaf(1, :living), dead(2, [dead(3), leaf(4, :unknown)])])
  expect divided(tree) == ["1 inherited 1/2", "4 held 1/2"]
}

test "a share is held until the list of children is confirmed" {
  tree = dead(0, [leaf(1, :living), Person { ..leaf(2, :dead), children: [leaf(3, :living)] }])
  expect divided(tree) == ["1 inherited 1/2", "2 held 1/2"]
}

test "children who are set aside get nothing" {
  parent = Person { ..leaf(1, :living), children: [leaf(2, :living)], are_children_confirmed: true }
  expect divided(dead(0, [parent])) == ["1 inherited 1/1"]
}

test "a new estate is held, and is without an heir once every branch has died out" {
  expect divided(leaf(0, :dead)) == ["0 held 1/1"]
  expect divided(each(dead(0), dead(0, [dead(1, [dead(2)])]))) == ["0 without_heir 1/1"]
}

test "a share stays exact when its denominator outgrows 64 bits" {
  var tree = leaf(1, :living)
  for _ in 0..20 { tree = dead(0, List.filled(9, leaf(2, :living)) + [tree]) }
  expect divided(tree).last() == "1 inherited 1/100000000000000000000"
}
