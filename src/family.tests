import ./spelling { Strokes, reading, typed }

pub fn add(edit tree: Family, parent_id: Int, name: Name, status: Status) -> Int {
  tree.add_child(parent_id, Details { name, status })
}

fn names_under(tree: Family, id: Int) -> List<Text> {
  tree.person(id).children.map(child => "{child.details.name}")
}

test "only someone who has died can be given children, or have them confirmed" {
  var tree = Family("Edith")
  tom = add(edit tree, deceased_id, "Tom", each(:living, :unknown))
  refusal = "Tom isn't marked as dead, so their children aren't needed."
  expect add(edit tree, tom, "Una", :living) fails e and e.message == refusal
  expect tree.set_children_confirmed(tom, true) fails e and e.message == refusal
}

test "adding or removing a child reopens the list, and renaming one doesn't" {
  var tree = Family("Edith")
  tree.set_children_confirmed(deceased_id, true)
  tom = add(edit tree, deceased_id, "Tom", :living)
  expect not tree.deceased.are_children_confirmed

  tree.set_children_confirmed(deceased_id, true)
  tree.set_details(tom, Details { name: "Thomas", status: :living })
  expect tree.deceased.are_children_confirmed
  tree.remove(tom)
  expect not tree.deceased.are_children_confirmed
}

test "children are set aside while their parent isn't dead, and then come back" {
  var tree = Family("Edith")
  tom = add(edit tree, deceased_id, "Tom", :dead)
  una = add(edit tree, tom, "Una", :living)
  tree.set_details(tom, Details { name: "Tom", status: each(:living, :unknown) })
  expect tree.remove(una) fails e and e.kind is :not_found
  tree.set_details(tom, Details { name: "Tom", status: :dead })
  expect tree.person(una).details.name == "Una"
}

test "a branch doesn't drop out on an answer from before its status was corrected" {
  var tree = Family("Edith")
  tom = add(edit tree, deceased_id, "Tom", :dead)
  tree.set_children_confirmed(tom, true)
  tree.set_details(tom, Details { name: "Thomas", status: :dead })
  expect not tree.person(tom).has_open_question()
  tree.set_details(tom, Details { name: "Thomas", status: each(:living, :unknown) })
  tree.set_details(tom, Details { name: "Thomas", status: :dead })
  expect tree.person(tom).has_open_question()
}

test "two children of one parent can't share a name, though cousins can" {
  var tree = Family("Edith")
  tom = add(edit tree, deceased_id, "Tom", :dead)
  _ = add(edit tree, deceased_id, "Zoë", :living)
  expect add(edit tree, deceased_id, " ZOË ", :living) fails e and e.kind is :invalid
  expect tree.set_details(tom, Details { name: "zoë", status: :dead }) fails _
  _ = add(edit tree, tom, "Zoë", :living)
}

test "a child isn't entered again for an extra space, a pasted mark or a phone's apostrophe" {
  var tree = Family("Edith")
  _ = add(edit tree, deceased_id, "Sean O'Neil", :living)
  again: Name = each("Sean  O'Neil", "\u{202a}Sean O'Neil\u{202c}", "Sean O’Neil")
  expect add(edit tree, deceased_id, again, :living) fails e
    and e.message.contains("is already listed")
}

test "a child isn't entered again for another apostrophe, hyphen or i, but accents count" {
  var tree = Family("Edith")
  for name in ["Sean O'Brien", "Ayşe Yıldız", "Ann-Marie"] {
    _ = add(edit tree, deceased_id, "{name}", :living)
  }

  jose = add(edit tree, deceased_id, "José", :living)
  again: List<Name> = [
    "Sean O\u{b4}Brien", "Sean O`Brien", "Sean O\u{2032}Brien", "Sean O\u{201b}Brien",
    "Sean O\u{ff07}Brien", "AYŞE YILDIZ", "Ann\u{2212}Marie", "Ann\u{ff0d}Marie",
  ]

  for name in again {
    expect add(edit tree, deceased_id, name, :living) fails e
      and e.message.contains("is already listed")
    expect tree.set_details(jose, Details { name, status: :living }) fails e
      and e.message.contains("is already listed")
  }

  for name in ["Jose", "Ayse Yildiz"] { _ = add(edit tree, deceased_id, "{name}", :living) }
}

test "a removal takes just that branch, whose ids aren't used again" {
  var tree = Family("Edith")
  _ = add(edit tree, deceased_id, "Sue", :living)
  tom = add(edit tree, deceased_id, "Tom", :dead)
  una = add(edit tree, tom, "Una", :living)
  tree.remove(tom)
  _ = add(edit tree, deceased_id, "Val", :living)
  expect names_under(tree, deceased_id) == ["Sue", "Val"]
  expect tree.person(each(tom, una)) fails e and e.kind is :not_found
}

test "the deceased can't be removed or marked as living" {
  var tree = Family("Edith")
  expect tree.remove(deceased_id) fails _
  expect tree.set_details(deceased_id, Details { name: "Edith", status: :living }) fails _
}

test "a tree has up to 20 generations and 500 descendants" {
  var tree = Family("Edith"), youngest = deceased_id
  for _ in 0..20 { youngest = add(edit tree, youngest, "Tom", :dead) }
  expect add(edit tree, youngest, "Tom", :dead) fails e and e.message.contains("20 generations")

  for number in 0..480 { _ = add(edit tree, number % 20, "Child {number}", :living) }
  expect add(edit tree, deceased_id, "Una", :living) fails e and e.message.contains("500")
}

// ## Names that read the same

test "adding or renaming a child is refused exactly when a sibling's name reads the same" (
  first: Strokes,
  other: Strokes,
  variation: u8,
) {
  var tree = Family("Edith")
  _ = add(edit tree, deceased_id, "{typed(first, 0)}", :living)
  tom = add(edit tree, deceased_id, "Tom", :living)
  for second in [copy first, copy other] {
    details = Details { name: "{typed(second, variation)}", status: :living }
    var added = copy tree, renamed = copy tree
    if reading(second) == reading(first) {
      expect added.add_child(deceased_id, details) fails _
      expect renamed.set_details(tom, details) fails _
    } else {
      _ = added.add_child(deceased_id, details)
      renamed.set_details(tom, details)
    }
  }
}

test "two such names that are already saved don't stop an answer about either" {
  var tree = Family("Edith")
  tom = add(edit tree, deceased_id, "Tom Hale", :unknown)
  _ = add(edit tree, deceased_id, "Sue", :living)
  tree.deceased.children[1].details.name = "Tom  Hale"
  tree.set_details(tom, Details { name: "Tom Hale", status: :living })
  expect tree.person(tom).is_living()
}
