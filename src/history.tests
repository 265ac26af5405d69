import calls { Edit }
import test_tabs { css }
import server/scenarios
import ./estates { EstateDetails }
import ./family
import ./helpers/hales { ann_with_sample }
import ./helpers/tree {
  confirming, events_in, marking, removing_person, reopening, seen_now, shares_in,
}
import ./helpers/users { admitted }
import ./interview
import ./main { play }

with scenarios, test_tabs

test "a relative reads each kind of change, newest first" {
  play(() => {
    (ann, id) = ann_with_sample()
    sam = ann.send(Server.interview.add_child(id, hales.june, "Sam", :unknown))
    ann.send(confirming(ann, id, hales.june))
    ann.send(marking(ann, id, sam, :living))
    was = family.Details { name: "Sam", status: :living }
    correcting = Edit.of(was, family.Details { ..was, name: "Samuel", note: "In Leeds" })
    _ = ann.send(Server.interview.update_person(id, sam, correcting))
    ann.send(removing_person(ann, id, hales.david))
    ann.send(reopening(ann, id, hales.june))
    details = ann.send(Server.estates.show(id)).details
    _ = ann.send(Server.estates.update(id, Edit.of(details, EstateDetails {
      ..details,
      value: 9.50,
    })))

    tab = admitted(ann, id, "bo").open_tab("/estates/{id}/history")
    expect tab.texts(css(".history div")) == [
      "Changed the value from 486000.00 USD to 9.50 USD.",
      "Reopened the list of June Marsh's children.",
      "Removed David Hale and 2 descendants.",
      "Renamed Sam to Samuel. Changed the note about Samuel.",
      "Changed Sam from unknown to living.",
      "Confirmed that June Marsh had 2 children.",
      "Added Sam (unknown) as a child of June Marsh.",
      "Opened the estate of Edith Hale.",
    ]
  })
}

test "each change to an estate's details is described, and one that changes nothing isn't" {
  play(() => {
    (ann, id) = ann_with_sample()
    was = ann.send(Server.estates.show(id)).details
    now = EstateDetails { name: "Edie Hale", currency: :gbp }
    for change in [Edit.of(was, now), Edit.of(now, EstateDetails { ..now, name: " Edie Hale " })] {
      expect ann.send(Server.estates.update(id, change)) == now
    }

    expect ann.send(Server.estates.update(id, Edit.of(was, EstateDetails {
      ..was,
      value: 1.00,
    }))) fails e and e.code == "changed_elsewhere"

    expect events_in(ann, id) == [
      "Renamed Edith Hale to Edie Hale. Changed the date of death. Changed the value from 486000.00 USD to an unstated amount of GBP.",
      "Opened the estate of Edith Hale.",
    ]
  })
}

test "reopening an open list or confirming a confirmed one changes nothing" {
  play(() => {
    (ann, id) = ann_with_sample()
    confirmation = confirming(ann, id, hales.june)
    ann.send(reopening(ann, id, hales.june))
    expect seen_now(ann, id).value == 1
    ann.send(confirming(ann, id, hales.robert))
    expect seen_now(ann, id).value == 1
    expect events_in(ann, id) == ["Opened the estate of Edith Hale."]

    ann.send(confirmation)
    expect seen_now(ann, id).value == 2 and shares_in(ann, id).has("Clara Marsh 1/3")
    expect ann.send(confirmation) fails e and e.message.contains("has changed since you saw it")

    correction = reopening(ann, id, hales.june)
    ann.send(correction)
    expect ann.send(correction) fails e and e.message.contains("has changed since you saw it")
  })
}

test "the second page starts where the first one ends" {
  play(() => {
    (ann, id) = ann_with_sample()
    for number in 1..=51 {
      _ = ann.send(Server.interview.add_child(id, 0, "{number}", :dead))
    }

    tab = ann.open_tab("/estates/{id}/history")
    expect tab.texts(css(".history div"))[49..] == ["Added 2 (dead) as a child of Edith Hale."]
    tab.click("Older changes")
    expect tab.texts(css(".history div"))
      == ["Added 1 (dead) as a child of Edith Hale.", "Opened the estate of Edith Hale."]
    expect not tab.is_visible("Older changes")
  })
}
