// Finding and answering invitations, through the page.
import test_tabs { css, wait }
import server/scenarios { TestClient }
import ./estates
import ./helpers/hales { ann_with_sample }
import ./helpers/tree { shares_in }
import ./helpers/users {
  admitting, invited_to, is_shut_out, joined, looks_missing, relatives_of, removing_relative,
}
import ./main { play }
import ./relatives

with scenarios, test_tabs

// Returns an executor who goes by "Ann Hale", and the id of a sample to which she has admitted Bo.
fn inviting_bo(name: Str) -> (TestClient, Text) {
  executor = joined(name, known_as: "Ann Hale")
  id = executor.send(Server.estates.open_sample())
  executor.send(admitting(id, "bo"))
  (executor, id)
}

test "an heir tells the real estate from a forged one by its address, and accepts just that" {
  play(() => {
    (bo, (ann, id), (mal, forged)) = (joined("bo"), inviting_bo("ann"), inviting_bo("mal"))
    tab = bo.open_tab("/")
    expect tab.count(css(".estates li")) == 0 and not tab.has_text(css("main"), "waiting")
    expect tab.texts(css(".invitation h2, .invitation dd"))
      == ["Edith Hale", "Ann Hale", "mal@example.com", "Edith Hale", "Ann Hale", "ann@example.com"]
    expect is_shut_out(bo, id) and is_shut_out(bo, forged)

    for screen in [
      "/tree", "/questions", "/payments", "/tips", "/history", "/relatives", "/details", "",
    ] {
      tab.visit("/estates/{id}{screen}")
      expect tab.texts(css("main h2, main dd")) == ["Edith Hale", "Ann Hale", "ann@example.com"]
    }

    tab.click("Accept Edith Hale from ann@example.com")
    expect tab.is_visible("Executor: Ann Hale (ann@example.com)")
    expect shares_in(bo, id).has("Margaret Okafor 1/3") and is_shut_out(bo, forged)
    tab.visit("/")
    expect tab.texts(css(".estates .muted")) == ["Ann Hale (ann@example.com) is the executor"]
    expect tab.texts(css(".invitation dd")) == ["Ann Hale", "mal@example.com"]
    expect relatives_of(ann, id) == ["bo accepted"] and relatives_of(mal, forged) == ["bo invited"]
  })
}

test "the home screen shows the newest 20 invitations, and a link leads to an older one" {
  play(() => {
    (bo, (mal, oldest)) = (joined("bo"), inviting_bo("mal"))
    later = List.filled_by(24, _ => mal.send(Server.estates.open_sample()))
    for id in later { mal.send(admitting(id, "bo")) }
    expect invited_to(bo) == later[4..].reversed()
    tab = bo.open_tab("/")
    expect tab.count(css(".invitation")) == 20 and tab.is_visible("5 more are waiting.")
    tab.visit("/estates/{oldest}")
    tab.click("Accept Edith Hale from mal@example.com")
    tab.visit("/")
    expect tab.count(css(".estates li")) == 1 and tab.is_visible("4 more are waiting.")
  })
}

test "someone who joins after they're invited declines, and can be invited again" {
  play(() => {
    (ann, id) = ann_with_sample()
    ann.send(admitting(id, "cy"))
    before = ann.send(Server.relatives.list(id))
    cy = joined("cy")
    tab = cy.open_tab(if each("home", "link") == "home" { "/" } else { "/estates/{id}" })
    expect ann.send(Server.relatives.list(id)) == before and relatives_of(ann, id) == ["cy invited"]
    tab.click("Decline Edith Hale from ann@example.com")
    tab.click("Decline it")
    expect tab.is_visible("No estates yet") and tab.count(css(".invitation")) == 0
    expect relatives_of(ann, id).is_empty()
    ann.send(admitting(id, "cy"))
    expect invited_to(cy) == [id] and is_shut_out(cy, id)
  })
}

test "an invitation that's withdrawn while it's on the screen can't be accepted" {
  play(() => {
    (bo, (ann, id)) = (joined("bo"), inviting_bo("ann"))
    tab = bo.open_tab("/")
    tab.set_network(:late_request(1s))  // The screen would otherwise follow her change at once.
    tab.click("Accept Edith Hale from ann@example.com")
    ann.send(removing_relative(ann, id, "bo"))
    wait(2s)
    expect tab.has_text(css("body"), "its executor hasn't admitted you")
    expect tab.count(css(".invitation")) == 0 and is_shut_out(bo, id)
  })
}

test "blocking hides an executor's invitations, present and future, until she's unblocked" {
  play(() => {
    (bo, (mal, first)) = (joined("bo"), inviting_bo("mal"))
    tab = bo.open_tab(if each("home", "link") == "home" { "/" } else { "/estates/{first}" })
    tab.click("Block mal@example.com")
    tab.click("Block them")
    expect tab.is_visible("No estates yet") and tab.count(css(".invitation")) == 0

    second = mal.send(Server.estates.open_sample())
    for name in ["bo", "nobody"] { mal.send(admitting(second, "{name}")) }
    expect relatives_of(mal, first) == ["bo invited"]
    expect relatives_of(mal, second) == ["bo invited", "nobody invited"]
    expect invited_to(bo).is_empty()
    tab.visit("/estates/made-up")
    missing = tab.texts(css("body"))
    for id in [copy first, copy second] {
      tab.visit("/estates/{id}")
      expect tab.texts(css("body")) == missing and looks_missing(bo, id)
    }

    (_, real) = inviting_bo("ann")
    expect invited_to(bo) == [real]
    tab.click("Your account")
    expect tab.texts(css(".blocked div")) == ["Ann Hale (mal@example.com)"]
    tab.click("Unblock mal@example.com")
    expect tab.is_visible("You haven't blocked anyone.") and invited_to(bo) == [real, second, first]
  })
}
