// No name turns the words or amounts around it.
import test_tabs { css }
import server/scenarios
import ./estates { ann_with_sample, seen_now }
import ./history
import ./interview { rename }
import ./main { play }
import ./payments { paying }

with scenarios, test_tabs

test "an override at the end of a name turns neither the overpaid warning nor the history" {
  play(() => {
    (ann, id) = ann_with_sample()
    rename(ann, id, "Margaret Okafor", "Margaret Okafor\u{202e}")
    ann.send(paying(ann, id, "Margaret Okafor", 12_500.00))
    ann.send(Server.interview.set_children_confirmed(id, seen_now(ann, id), 0, false))
    _ = ann.send(Server.interview.add_child(id, 0, "Tom\u{202e}", :living))
    tab = ann.open_tab("/estates/{id}")
    expect tab.texts(css(".overpaid b")) == ["Margaret Okafor is overpaid by $12,500.00."]
    tab.click("History")
    expect tab.texts(css(".history div"))[..4] == [
      "Added Tom (living) as a child of Edith Hale.",
      "Reopened the list of Edith Hale's children.",
      "Recorded a payment of $12,500.00 to Margaret Okafor.",
      "Renamed Margaret Okafor to Margaret Okafor.",
    ]
  })
}
