// These read back the warnings that the estate can't cover what's owed and held, and compare them
// with answers that were worked out by hand.
import test_tabs { BrowserTab, css }
import server/scenarios { TestClient, becomes_true }
import ./estates { EstateDetails }
import ./helpers/entries { paying, repaying }
import ./helpers/hales { ann_with_sample }
import ./helpers/page { pay, payouts, preview, repay }
import ./helpers/tree { add_heir, confirming, marking, pass_to_heir, set_value }
import ./helpers/users { admitted, joined }
import ./interview
import ./main { play }

with scenarios, test_tabs

fn short_by(amount: Str, needed: Str = "owed and held") -> Text {
  "There is a shortfall of {amount}: less is in hand than is {needed}."
}

fn paid_and_dead(name: Str, amount: Str) -> Text {
  "{name} was paid {amount}, and is marked as dead. Paying a descendant may pay that share twice."
}

fn statement_warnings(tab: BrowserTab) -> List<Text> { tab.texts(css(".account > .alert")) }

fn dialog_warnings(tab: BrowserTab) -> List<Text> { tab.texts(css("dialog .alert")) }

fn form_warnings(tab: BrowserTab, heir: Str) -> List<Text> {
  tab.click("Pay {heir}")
  warnings = dialog_warnings(tab)
  tab.click("Cancel")
  warnings
}

test "a share that was paid to someone now dead isn't paid again without a warning" {
  set_time_limit(2m)
  play(() => {
    executor = joined("eve")
    id = executor.send(Server.estates.open(EstateDetails { name: "Edith", value: 100_000.00 }))
    ann = add_heir(executor, id, 0, "Ann")
    _ = add_heir(executor, id, 0, "Ben")
    tab = executor.open_tab("/estates/{id}/payments")
    expect form_warnings(tab, "Ann").is_empty()
    pay(tab, "Ann", "50,000")
    expect statement_warnings(tab).is_empty() and form_warnings(tab, "Ben").is_empty()

    _ = pass_to_heir(executor, id, ann, "Kit")
    tab.reload()
    short = short_by("$50,000.00", needed: "owed")
    ann_was_paid = paid_and_dead("Ann", "$50,000.00")
    expect statement_warnings(tab) == [short] and form_warnings(tab, "Ben") == [short]
    expect form_warnings(tab, "Kit") == [ann_was_paid, short]
    preview(tab, 50)
    expect dialog_warnings(tab) == [ann_was_paid, short]
    expect payouts(tab) == ["Kit", "$25,000.00", "Ben", "$25,000.00"]
    tab.click("Cancel")
    preview(tab, 100)
    expect tab.is_visible("Too little is in hand. The most that can be paid is $50,000.00 in all.")

    pay(tab, "Kit", "50,000")
    pay(tab, "Ben", "1.00")
    expect tab.is_visible("Too little is in hand. The most that can be paid is $0.00.")
    tab.click("Cancel")

    repay(tab, "Ann", "50,000")
    expect statement_warnings(tab).is_empty() and form_warnings(tab, "Ben").is_empty()
    pay(tab, "Ben", "50,000")
    expect tab.texts(css(".account .total")) == ["$100,000.00", "$100,000.00", "$0.00", "$0.00"]
  })
}

test "a shortfall counts what's held, is shown to a relative too, and lasts until it's repaid" {
  set_time_limit(2m)
  play(() => {
    (ann, id) = ann_with_sample()
    bo = admitted(ann, id, "bo")
    ann.send(paying(ann, id, hales.margaret, 162_000.00))
    _ = add_heir(ann, id, hales.edith, "Tom Hale")
    (hers, his) = (ann.open_tab("/estates/{id}/payments"), bo.open_tab("/estates/{id}/payments"))
    short = short_by("$40,500.00")
    for tab in [hers, his] {
      expect tab.texts(css(".stats dd")) == ["$324,000.00", "$162,000.00"]
      expect tab.texts(css(".account .total"))[2] == "$202,500.00"
      expect statement_warnings(tab) == [short]
    }

    expect form_warnings(hers, "Tom Hale") == [short]
    pay(hers, "Tom Hale", "121,500")
    pay(hers, "Anna Hale", "40,500")
    expect statement_warnings(hers) == [short]
    pay(hers, "Lily Hale", "0.01")
    expect hers.has_text(css("dialog"), "That would leave less in hand than is held.")

    ann.send(repaying(ann, id, hales.margaret, 40_500.00))
    for tab in [hers, his] {
      expect becomes_true(15s, () => statement_warnings(tab).is_empty())
    }

    expect dialog_warnings(hers).is_empty()
  })
}

test "each paid and dead ancestor is named once, even if rounding leaves no shortfall" {
  play(() => {
    (ann, id) = ann_with_sample()
    set_value(ann, id, 1_000.00)
    ann.send(paying(ann, id, hales.anna, 0.01))
    kit = pass_to_heir(ann, id, hales.anna, "Kit")
    tab = ann.open_tab("/estates/{id}/payments")
    anna_was_paid = paid_and_dead("Anna Hale", "$0.01")
    expect statement_warnings(tab).is_empty() and form_warnings(tab, "Kit") == [anna_was_paid]

    ann.send(paying(ann, id, kit, 10.00))
    ann.send(marking(ann, id, kit, :dead))
    for name in ["Una", "Val"] {
      _ = ann.send(Server.interview.add_child(id, kit, "{name}", :living))
    }

    ann.send(confirming(ann, id, kit))
    tab.reload()
    all = [anna_was_paid, paid_and_dead("Kit", "$10.00"), short_by("$9.98")]
    expect form_warnings(tab, "Una") == all and form_warnings(tab, "Lily Hale") == all[2..]
    preview(tab, 50)
    expect dialog_warnings(tab) == all
  })
}

test "an open form or preview warns of a shortfall that another device then makes" {
  play(() => {
    (ann, id) = ann_with_sample()
    ann.send(paying(ann, id, hales.margaret, 162_000.00))
    tab = ann.open_tab("/estates/{id}/payments")
    if each(true, false) { tab.click("Pay Anna Hale") } else { preview(tab, 10) }
    expect tab.count(css("dialog")) == 1 and dialog_warnings(tab).is_empty()
    _ = add_heir(ann, id, hales.edith, "Tom Hale")
    expect becomes_true(15s, () => dialog_warnings(tab) == [short_by("$40,500.00")])
  })
}

test "a preview warns of a shortfall that its screen hasn't yet heard of" {
  play(() => {
    (ann, id) = ann_with_sample()
    ann.send(paying(ann, id, hales.margaret, 162_000.00))
    tab = ann.open_tab("/estates/{id}/payments")
    _ = pass_to_heir(ann, id, hales.margaret, "Kit")
    preview(tab, 10)
    expect statement_warnings(tab).is_empty()
    expect dialog_warnings(tab)
      == [paid_and_dead("Margaret Okafor", "$162,000.00"), short_by("$162,000.00")]
  })
}

test "a shortfall counts what's below zero in hand, and a repayment's form doesn't warn of it" {
  play(() => {
    (ann, id) = ann_with_sample()
    ann.send(paying(ann, id, hales.anna, 54_000.00))
    set_value(ann, id, 45_000.00)
    tab = ann.open_tab("/estates/{id}/payments")
    expect tab.texts(css(".stats dd")) == ["-$9,000.00", "$20,000.00"]
    expect tab.texts(css(".account .total"))[2] == "$20,000.00"
    short = short_by("$49,000.00")
    expect statement_warnings(tab) == [short] and form_warnings(tab, "Lily Hale") == [short]
    tab.click("Repayment from Anna Hale")
    expect tab.is_visible("A repayment from Anna Hale") and dialog_warnings(tab).is_empty()
  })
}
