import test_tabs { css, open_tab }
import server/scenarios { TestClient }
import ./helpers/hales { ann_with_sample }
import ./helpers/page { join_by_form }
import ./helpers/users { joined }
import ./main { play }

with scenarios

test "someone joins and opens an estate, which is listed for nobody else" with test_tabs {
  play(() => {
    tab = open_tab("/")
    join_by_form(tab, "ann")
    expect tab.is_visible("If you're a relative, ask the executor to admit ann@example.com.")
    tab.click("Open an estate")
    tab.type("Who has died?", "Edith Hale")
    tab.type("Date of death (optional)", "2027-02-03")
    tab.type("Value to divide (optional)", "250,000.50")
    tab.type("Currency", "GBP")
    tab.click("Start the interview")
    expect tab.texts(css(".facts span"))
      == ["Died February 3, 2027", "£250,000.50 to divide", "Executor: ann (ann@example.com)"]
    expect joined("bo").send(Server.estates.list()).is_empty()
  })
}

test "the list counts each estate's heirs and questions, newest first" with test_tabs {
  play(() => {
    (ann, _) = ann_with_sample()
    _ = ann.send(Server.estates.open(EstateDetails { name: "Otto Berg" }))
    tab = ann.open_tab("/")
    expect tab.texts(css(".estates h2")) == ["Otto Berg", "Edith Hale"]
    settled = tab.attribute(css("li:last-child .progress div"), "style") else ""
    expect settled.contains("width: 55.5")
    expect tab.texts(css(".estates span"))
      == ["0 heirs found", "1 open question", "5 heirs found", "2 open questions"]
  })
}

test "a date in the future or a negative value is explained, and can be put right" with test_tabs {
  play(() => {
    (ann, id) = ann_with_sample()
    tab = ann.open_tab("/estates/{id}/details")
    tab.type("Who has died?", "Edith Mary Hale")
    tab.type("Value to divide (optional)", "-5")
    tab.type("Date of death (optional)", "2027-03-02")
    tab.click("Save")
    expect tab.is_visible("Enter an amount above zero and under a trillion.")
    tab.type("Value to divide (optional)", "")
    tab.click("Save")
    expect tab.is_visible("The date of death can't be in the future.")
    tab.type("Date of death (optional)", "2027-03-01")
    tab.click("Save")
    expect tab.texts(css("h1, .facts span"))
      == ["Edith Mary Hale", "Died March 1, 2027", "Executor: ann (ann@example.com)"]
  })
}

test "an estate is deleted once that's confirmed" with test_tabs {
  play(() => {
    (ann, id) = ann_with_sample()
    tab = ann.open_tab("/estates/{id}/details")
    tab.click("Delete the estate")
    tab.click("Cancel")
    expect ann.send(Server.estates.list()).size == 1
    tab.click("Delete the estate")
    tab.click("Delete")
    expect tab.is_visible("No estates yet")
  })
}

test "an executor has up to 100 estates" {
  play(() => {
    (ann, opening) = (joined("ann"), Server.estates.open(EstateDetails { name: "Otto" }))
    for _ in 0..100 { _ = ann.send(opening) }
    expect ann.send(opening) fails e and e.message.contains("up to 100 estates")
  })
}
