// The page asks before it's left, and then warns, only if a change really is unconfirmed.
import test_tabs { BrowserTab, role }
import server/scenarios { TestClient, wait }
import ./helpers/entries { paying }
import ./helpers/hales { ann_with_sample }
import ./helpers/tree { shares_in }
import ./helpers/users { admitted, admitting, joined }
import ./main { play }
import ./tips

with scenarios, test_tabs

// Returns whether the browser asked first, and whether the next page warned.
fn doubts_on_reloading(tab: BrowserTab) -> (Bool, Bool) {
  earlier = tab.browser_messages().size
  tab.reload()
  (
    tab.browser_messages()[earlier..].has("Leave site?"),
    tab.screen().contains("may not have been saved"),
  )
}

test "an answer that's saved isn't in doubt while Undo is offered" {
  (person, name, answer, share) = each(
    (hales.peter, "Peter Hale", "Yes, they are living", "Peter Hale 1/9"),
    (hales.june, "June Marsh", "This is the only child", "Clara Marsh 1/3"),
  )

  play(() => {
    (ann, id) = ann_with_sample()
    tab = ann.open_tab("/estates/{id}/questions?person={person}")
    tab.click(answer)
    expect tab.is_visible("Your answer about {name} is saved.") and tab.is_visible("Undo")
    expect doubts_on_reloading(tab) == (false, false)
    expect shares_in(ann, id).has(share)
  })
}

test "an answer that the server hasn't replied to is in doubt, and so is undoing one" {
  play(() => {
    (ann, id) = ann_with_sample()
    tab = ann.open_tab("/estates/{id}/questions")
    presses = each(["Yes, they are living"][..], ["Yes, they are living", "Undo"][..])
    for at, button in presses {
      if at == presses.size - 1 { tab.set_network(:late_reply(20s)) }
      tab.click(button)
    }

    expect doubts_on_reloading(tab) == (true, true)
    wait(30s)
    expect shares_in(ann, id).has("Peter Hale 1/9") == (presses.size == 1)
  })
}

test "a change that she has agreed to is in doubt until the server replies" {
  play(() => {
    (ann, id) = ann_with_sample()
    tab = ann.open_tab("/estates/{id}/details")
    tab.click("Delete the estate")
    tab.set_network(:late_reply(20s))
    tab.click("Delete")
    tab.reload()
    expect tab.browser_messages() == ["Leave site?"]
    wait(30s)
  })
}

// ## Whatever the page is waiting for

// Returns Ann with an entry and a tip in her sample, Bo who reads it, and Cy who is invited to.
fn everyone_with_something_to_press() -> (List<TestClient>, Text) {
  (ann, id) = ann_with_sample()
  (bo, cy) = (admitted(ann, id, "bo"), joined("cy"))
  ann.send(admitting(id, "cy"))
  ann.send(paying(ann, id, hales.anna, 5.00))
  bo.send(Server.tips.send(id, 0, "A tip"))
  ([ann, bo, cy], id)
}

// A screen has each control's label in brackets.
fn labels_on(tab: BrowserTab) -> List<Text> {
  tab.screen().split('[').list()[1..].map(part => Text(part.cut(']').0))
}

test "no button leaves the page in doubt, whatever it then waits for her to choose" {
  set_time_limit(5m)
  (user, screen) = each(
    (0, "/questions"),
    (0, "/questions?person=9"),
    (0, "/payments"),
    (0, "/tips"),
    (0, "/relatives"),
    (0, "/details"),
    (1, "/tips"),
    (2, ""),
  )

  play(() => {
    (users, id) = everyone_with_something_to_press()
    tab = users[user].open_tab("/estates/{id}{screen}")
    var doubted = List<Text>(), pressed = 0
    for label in labels_on(tab) {
      button = role(:button, name: label)
      if label == "Sign out" or label.starts_with("Accept") or tab.count(button) != 1 { continue }
      tab.click(button)
      pressed += 1
      if doubts_on_reloading(tab) != (false, false) { doubted.push(label) }
    }

    expect pressed > 0 and doubted == []
  })
}
