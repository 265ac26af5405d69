// These read back the warnings that the estate can't cover what's owed and held, and compare them
// with answers that were worked out by hand.
import test_tabs { BrowserTab, css }
import server/scenarios { TestClient, becomes_true }
import ./account { joined }
import ./estates { EstateDetails, ann_with_sample, seen_now }
import ./interview
import ./main { play }
import ./payments { add_heir, paying, repaying }
import ./relatives { admitted }

with scenarios, test_tabs

fn short_by(amount: Str) -> Text {
  "There is a shortfall of {amount}: less is in hand than is owed and held."
}

fn paid_and_dead(name: Str, amount: Str) -> Text {
  "{name} was paid {amount}, and is marked as dead. Paying a descendant may pay that share twice."
}

fn account_warnings(tab: BrowserTab) -> List<Text> { tab.texts(css(".account > .alert")) }

fn dialog_warnings(tab: BrowserTab) -> List<Text> { tab.texts(css("dialog .alert")) }

fn form_warnings(tab: BrowserTab, heir: Str) -> List<Text> {
  tab.click("Pay {heir}")
  warnings = dialog_warnings(tab)
  tab.click("Cancel")
  warnings
}

fn preview(tab: BrowserTab, percent: Int) {
  tab.type("Percentage of their Due", "{percent}")
  tab.click("Preview the round")
}

fn pay(tab: BrowserTab, heir: Str, amount: Str) {
  tab.click("Pay {heir}")
  tab.type("Amount", amount)
  tab.click("Record the payment")
}

// Marks someone as dead, and confirms that they had one child, whose id it returns.
fn succeed(executor: TestClient, id: Str, parent: Int, child: Str) -> Int {
  executor.send(Server.interview.set_status(id, seen_now(executor, id), parent, :dead))
  heir = executor.send(Server.interview.add_child(id, parent, "{child}", :living))
  executor.send(Server.interview.set_children_confirmed(id, seen_now(executor, id), parent, true))
  heir
}

test "a share that was paid to someone now dead isn't paid again without a warning" {
  set_time_limit(2m)
  play(() => {
    executor = joined("eve")
    id = executor.send(Server.estates.open(EstateDetails { name: "Edith", value: 100_000.00 }))
    ann = add_heir(executor, id, "Edith Hale", "Ann")
    _ = add_heir(executor, id, "Edith Hale", "Ben")
    tab = executor.open_tab("/estates/{id}/payments")
    expect form_warnings(tab, "Ann").is_empty()
    pay(tab, "Ann", "50,000")
    expect account_warnings(tab).is_empty() and form_warnings(tab, "Ben").is_empty()

    _ = succeed(executor, id, ann, "Kit")
    tab.reload()
    (short, ann_was_paid) = (short_by("$50,000.00"), paid_and_dead("Ann", "$50,000.00"))
    expect account_warnings(tab) == [short] and form_warnings(tab, "Ben") == [short]
    expect form_warnings(tab, "Kit") == [short, ann_was_paid]
    preview(tab, 50)
    expect dialog_warnings(tab) == [short, ann_was_paid]
    expect tab.texts(css(".payouts b, .payouts .number"))
      == ["Kit", "$25,000.00", "Ben", "$25,000.00"]
    tab.click("Cancel")
    preview(tab, 100)
    expect tab.is_visible("Too little is in hand. The most that can be paid is $50,000.00 in all.")

    pay(tab, "Kit", "50,000")
    pay(tab, "Ben", "1.00")
    expect tab.is_visible("Too little is in hand. The most that can be paid is $0.00.")
    tab.click("Cancel")

    tab.click("Repayment from Ann")
    tab.type("Amount", "50,000")
    tab.click("Record the repayment")
    expect account_warnings(tab).is_empty() and form_warnings(tab, "Ben").is_empty()
    pay(tab, "Ben", "50,000")
    expect tab.texts(css(".account .total")) == ["$100,000.00", "$100,000.00", "$0.00", "$0.00"]
  })
}

test "a shortfall counts what's held, is shown to a relative too, and lasts until it's repaid" {
  set_time_limit(2m)
  play(() => {
    (ann, id) = ann_with_sample()
    bo = admitted(ann, id, "bo")
    ann.send(paying(ann, id, "Margaret Okafor", 162_000.00))
    _ = add_heir(ann, id, "Edith Hale", "Tom Hale")
    (hers, his) = (ann.open_tab("/estates/{id}/payments"), bo.open_tab("/estates/{id}/payments"))
    short = short_by("$40,500.00")
    for tab in [hers, his] {
      expect tab.texts(css(".stats dd")) == ["$324,000.00", "$162,000.00"]
      expect tab.texts(css(".account .total"))[2] == "$202,500.00"
      expect account_warnings(tab) == [short]
    }

    expect form_warnings(hers, "Tom Hale") == [short]
    pay(hers, "Tom Hale", "121,500")
    pay(hers, "Anna Hale", "40,500")
    expect account_warnings(hers) == [short]
    pay(hers, "Lily Hale", "0.01")
    expect hers.has_text(css("dialog"), "That would leave less in hand than is held.")

    ann.send(repaying(ann, id, "Margaret Okafor", 40_500.00))
    for tab in [hers, his] {
      expect becomes_true(15s, () => account_warnings(tab).is_empty())
    }

    expect dialog_warnings(hers).is_empty()
  })
}
