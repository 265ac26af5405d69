// Two relatives who have one name are told apart by their kinship.
import test_tabs { css }
import server/scenarios { becomes_true }
import ./estates { EstateDetails }
import ./helpers/entries { paying, paying_round, statement_in }
import ./helpers/hales { ann_with_sample }
import ./helpers/page { figures, search_summary }
import ./helpers/tree { confirming, marking, pass_to_heir, removing_person, rename }
import ./helpers/users { admitted, joined }
import ./interview
import ./main { play }
import ./tips

with scenarios, test_tabs

const through_robert = "Grandchild, through Robert Hale"
const through_david = "Great-grandchild, through David Hale"

test "an entry and the question before voiding it say whose it is, but a search doesn't look there" {
  set_time_limit(2m)
  play(() => {
    (ann, id) = ann_with_sample()
    rename(ann, id, hales.anna, "Lily Hale")
    ann.send(paying_round(ann, id, 50))
    tab = ann.open_tab("/estates/{id}/payments?search=Lily Hale")
    expect search_summary(tab) == "2 entries match “Lily Hale”. Total: $40,500.00"
    for (amount, kinship) in [("$13,500.00", through_david), ("$27,000.00", through_robert)] {
      tab.click("Void Lily Hale's payment of {amount}")
      expect tab.has_text(css("dialog"), kinship)
      tab.click("Cancel")
    }

    // These are a desk, a phone and a sheet of A4.
    for (width, is_printing) in [(1_280, false), (390, false), (718, true)] {
      tab.resize(width, 800)
      tab.set_printing(is_printing)
      expect tab.texts(css(".entries td small, .entries td.card-top"))
        == [through_david, "$13,500.00", through_robert, "$27,000.00"]
      expect not tab.overflows_horizontally(css("html, .entries td, .entries td small"))
    }

    tab.visit("/estates/{id}/payments?search=Robert")
    expect search_summary(tab) == "Nothing matches “Robert”."
  })
}

test "a tip says which of two cousins it's about, while the tree shows them" {
  play(() => {
    (ann, id) = ann_with_sample()
    peter = ann.send(Server.interview.add_child(id, hales.june, "Peter Hale", :unknown))
    relative = admitted(ann, id, "bo").open_tab("/estates/{id}/tips")
    expect relative.texts(css("option")).filter(it => it.starts_with("Peter")) == [
      "Peter Hale (Grandchild, through Robert Hale)",
      "Peter Hale (Grandchild, through June Marsh)",
    ]
    relative.type("Who is it about?", "Peter Hale (Grandchild, through June Marsh)")
    relative.type("What do you know?", "He died in May.")
    relative.click("Send to the executor")

    executor = ann.open_tab("/estates/{id}/tips")
    for tab in [relative, executor] {
      expect tab.texts(css(".tip p"))
        == ["About Peter Hale", "Grandchild, through June Marsh", "He died in May."]
    }

    ann.send(removing_person(ann, id, peter))
    expect becomes_true(15s, () => {
      executor.texts(css(".tip p")) == ["About Peter Hale", "He died in May."]
    })
  })
}

test "a tip keeps the name that its person had, but their kinship follows a parent's new name" {
  play(() => {
    (ann, id) = ann_with_sample()
    admitted(ann, id, "bo").send(Server.tips.send(id, hales.peter, "A tip"))
    rename(ann, id, hales.peter, "Pete Hale")
    rename(ann, id, hales.robert, "Bob Hale")
    expect ann.open_tab("/estates/{id}/tips").texts(css(".tip p"))
      == ["About Peter Hale", "Grandchild, through Bob Hale", "A tip"]
  })
}

test "an entry gives no kinship while its person is set aside" {
  play(() => {
    (ann, id) = ann_with_sample()
    ann.send(paying(ann, id, hales.lily, 1_000.00))
    ann.send(marking(ann, id, hales.david, :unknown))
    tab = ann.open_tab("/estates/{id}/payments")
    expect tab.texts(css(".account td small")).last()
      == "Set aside under someone who isn't marked as dead, so nothing is due"
    expect tab.texts(css(".entries td:first-child")) == ["Lily Hale"]
    tab.click("Void Lily Hale's payment of $1,000.00")
    expect tab.is_visible("The entry stays listed, but is in no total. This can't be undone.")
    tab.click("Cancel")

    ann.send(marking(ann, id, hales.david, :dead))
    tab.reload()
    expect tab.texts(css(".account td small")).last()
      == "Nothing is due until a list of children is confirmed"
    expect tab.texts(css(".entries td small")) == [through_david]
  })
}

test "a kinship counts the generations past a great-grandchild" {
  play(() => {
    (ann, id) = ann_with_sample()
    _ = pass_to_heir(ann, id, hales.lily, "Kit")
    tab = ann.open_tab("/estates/{id}/payments")
    expect tab.texts(css(".account tbody tr:nth-child(3) :is(td > b, small)"))
      == ["Kit", "2× great-grandchild, through Lily Hale"]
    expect figures(tab, 3)[0] == "$27,000.00"
  })
}

// Each number picks the parent of one more dead person, from among those so far.
type Branches = List<u8> where 1 <= it.size <= 4

test "in any family, each Sam is described everywhere as in the account" (branches: Branches) {
  set_time_limit(2m)
  play(() => {
    ann = joined("ann")
    id = ann.send(Server.estates.open(EstateDetails { name: "Edith", value: 1_000.00 }))
    bo = admitted(ann, id, "bo")
    var parents: List<Int> = [0]
    for at, number in branches {
      above = parents[number % parents.size]
      parents.push(ann.send(Server.interview.add_child(id, above, "Parent {at}", :dead)))
    }

    for parent in parents {
      _ = ann.send(Server.interview.add_child(id, parent, "Sam", :living))
      ann.send(confirming(ann, id, parent))
    }

    // Entries and tips are listed newest first, so these end up in the statement's order.
    for row in statement_in(ann, id).rows.reversed() {
      ann.send(paying(ann, id, row.person_id, 1.00))
      bo.send(Server.tips.send(id, row.person_id, "A tip"))
    }

    tab = ann.open_tab("/estates/{id}/payments")
    kinships = tab.texts(css(".account td small"))
    expect Set.of(kinships).size == parents.size and tab.texts(css(".entries td small")) == kinships
    for at, kinship in kinships {
      tab.click(css(".entries tbody tr:nth-child({at + 1}) button"))
      expect tab.has_text(css("dialog"), kinship)
      tab.click("Cancel")
    }

    tab.visit("/estates/{id}/tips")
    expect tab.texts(css(".tip .kinship")) == kinships
    options = bo.open_tab("/estates/{id}/tips").texts(css("option"))
    expect options.filter(it => it.starts_with("Sam")) == kinships.map(it => "Sam ({it})")
  })
}
