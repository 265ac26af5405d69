// These read back the payments screen, and compare it with answers that were worked out by hand.
import test_tabs { BrowserTab, css }
import server/scenarios { becomes_true }
import ./estates { EstateDetails }
import ./family { Name }
import ./helpers/entries { paying, paying_round, repaying, voiding }
import ./helpers/hales { ann_with_sample }
import ./helpers/page { figures, pay, payouts, preview, repay, void_entry }
import ./helpers/tree { add_heir, confirming, removing_person, set_value }
import ./helpers/users { admitted, joined }
import ./ledger
import ./main { play }
import ./state { Reference }

with scenarios, test_tabs

// This has the name without its kinship, which namesakes_page.tests reads.
fn entry(tab: BrowserTab, row: Int) -> List<Text> {
  cell: Text = ".entries tbody tr:nth-child({row}) td"
  tab.texts(css("{cell} .name, {cell}:nth-child(n+2):nth-child(-n+5)"))
}

test "the executor and a relative see the same account, but only she is sent a reference" {
  play(() => {
    (ann, id) = ann_with_sample()
    bo = admitted(ann, id, "bo")
    ann.send(paying(ann, id, hales.margaret, 100.00, reference: "cheque 4417"))
    (hers, his) = (ann.open_tab("/estates/{id}"), bo.open_tab("/estates/{id}"))
    for tab in [hers, his] {
      tab.click("Payments")
      expect tab.texts(css(".account td:first-child b"))
        == ["Margaret Okafor", "Anna Hale", "Lily Hale", "Noah Hale", "Total"]
      expect figures(tab, 1) == ["$162,000.00", "$100.00", "$161,900.00", "$0.00"]
      expect figures(tab, 5) == ["$270,000.00", "$100.00", "$269,900.00", "$0.00"]
      expect tab.texts(css(".stats dd")) == ["$485,900.00", "$216,000.00"]
    }

    expect entry(hers, 1) == ["Margaret Okafor", "Payment", "Dec 1, 2026", "cheque 4417", "$100.00"]
    expect entry(his, 1) == ["Margaret Okafor", "Payment", "Dec 1, 2026", "$100.00"]
    expect his.texts(css(".account button, .entries button")) == ["Print", "Search"]
    his.click("History")
    expect his.is_visible("Recorded a payment of $100.00 to Margaret Okafor.")
    expect hers.received_text().contains("cheque 4417")
    expect not his.received_text().contains("cheque 4417")
  })
}

test "the shares screen warns for as long as anyone is overpaid" {
  play(() => {
    (ann, id) = ann_with_sample()
    ann.send(paying(ann, id, hales.margaret, 162_000.00))
    tab = ann.open_tab("/estates/{id}")
    expect tab.count(css(".overpaid")) == 0
    _ = add_heir(ann, id, hales.edith, "Tom Hale")
    expect becomes_true(15s, () => tab.is_visible("Margaret Okafor is overpaid by $40,500.00."))
    ann.send(repaying(ann, id, hales.margaret, 40_500.00))
    expect becomes_true(15s, () => tab.count(css(".overpaid")) == 0)
  })
}

test "someone who was paid and no longer inherits has a row that says why" {
  play(() => {
    (ann, id) = ann_with_sample()
    ann.send(paying_round(ann, id, 10))
    ann.send(removing_person(ann, id, hales.lily))
    tab = ann.open_tab("/estates/{id}")
    expect tab.is_visible("2 people are overpaid, by $5,400.00 in all.")
    tab.click("See the account")
    expect tab.texts(css(".account td small")) == [
      "Child of Edith Hale",
      "Grandchild, through Robert Hale",
      "Removed from the tree, so nothing is due",
      "Nothing is due until a list of children is confirmed",
    ]
    expect figures(tab, 3) == ["$0.00", "$2,700.00", "$0.00", "$2,700.00"]
    expect figures(tab, 5) == ["$216,000.00", "$27,000.00", "$194,400.00", "$5,400.00"]
  })
}

test "in hand can be below zero, and a void entry keeps its currency, even with no value" {
  play(() => {
    (ann, id) = ann_with_sample()
    ann.send(paying(ann, id, hales.anna, 54_000.00))
    set_value(ann, id, 45_000.00)
    tab = ann.open_tab("/estates/{id}/payments")
    expect tab.texts(css(".stats dd")) == ["-$9,000.00", "$20,000.00"]
    ann.send(voiding(ann, id, 0))
    set_value(ann, id, none, currency: :eur)
    tab.reload()
    expect tab.is_visible("This estate needs a value before payments can be recorded.")
    expect entry(tab, 1) == ["Anna Hale", "Void payment", "Dec 1, 2026", "", "$54,000.00"]
  })
}

test "the last 100 entries are listed, and the rest on request" {
  play(() => {
    (ann, id) = ann_with_sample()
    ann.send(paying(ann, id, hales.anna, 0.07))
    for percent in 1..=26 { ann.send(paying_round(ann, id, percent)) }
    tab = ann.open_tab("/estates/{id}/payments")
    expect tab.count(css(".entries tbody tr")) == 100
    expect tab.has_text(css(".entries p"), "5 earlier entries aren't listed.")
    tab.click("Show all entries")
    expect tab.count(css(".entries tbody tr")) == 105 and entry(tab, 105)[4] == "$0.07"
  })
}

test "the longest names, amounts and references fit a phone, and a printout has no buttons" {
  play(() => {
    (ann, id) = ann_with_sample()
    set_value(ann, id, 999_999_999_999.99, currency: :chf)
    heir = add_heir(ann, id, hales.edith, Name.of("W".repeat(100)) else panic("not a name"))
    reference = Reference.of("W".repeat(100)) else panic("not a reference")
    ann.send(paying(ann, id, heir, 249_999_999_999.99, reference: reference))
    _ = add_heir(ann, id, hales.edith, "Tom Hale")
    tab = ann.open_tab("/estates/{id}/payments")
    parts = css("html, main div:has(> table), main td")
    tab.resize(390, 800)
    expect not tab.overflows_horizontally(parts)

    // This is the width of an A4 sheet, less its margins.
    tab.resize(718, 1_000)
    tab.set_printing(true)
    expect not tab.overflows_horizontally(parts)
    expect not tab.is_visible(css("main :is(button, input, nav)"))
    expect figures(tab, 5)
      == ["CHF 199,999,999,999.99", "CHF 249,999,999,999.99", "CHF 0.00", "CHF 50,000,000,000.00"]
  })
}

test "voided repayments can take Paid past what a float holds, and it's still shown to the cent" {
  play(() => {
    (ann, most) = (joined("ann"), ledger.Amount.of(999_999_999_999.99) else panic("not an amount"))
    id = ann.send(Server.estates.open(EstateDetails { name: "Edith", value: 999_999_999_999.99 }))
    heir = add_heir(ann, id, 0, "Margaret Okafor")
    for _ in 0..101 {
      ann.send(paying(ann, id, heir, most))
      ann.send(repaying(ann, id, heir, most))
    }

    for turn in 0..101 { ann.send(voiding(ann, id, 2 * turn + 1)) }
    expect figures(ann.open_tab("/estates/{id}/payments"), 1)[1] == "$100,999,999,999,998.99"
  })
}

// ## Recording

const reference_field = "Reference (optional), which only you can read"

test "a payment's mistakes are each explained, and it's then recorded, partly repaid and voided" {
  play(() => {
    (ann, id) = ann_with_sample()
    tab = ann.open_tab("/estates/{id}/payments")
    tab.click("Pay Margaret Okafor")
    expect tab.value("Date") == "2027-03-01"
    for (amount, date, reason) in [
      ("0.00", "2026-12-01", "Enter an amount above zero."),
      ("162,000.01", "2026-12-01", "The most that can be paid is $162,000.00."),
      ("100,000", "2027-03-08", "The date can't be in the future."),
    ] {
      tab.type("Amount", amount)
      tab.type("Date", date)
      tab.click("Record the payment")
      expect tab.has_text(css("dialog"), reason)
    }

    tab.type("Date", "2026-12-01")
    tab.type(reference_field, "cheque 1")
    tab.click("Record the payment")
    expect figures(tab, 1) == ["$162,000.00", "$100,000.00", "$62,000.00", "$0.00"]
    expect entry(tab, 1) == ["Margaret Okafor", "Payment", "Dec 1, 2026", "cheque 1", "$100,000.00"]

    repay(tab, "Margaret Okafor", "250")
    expect figures(tab, 1)[1] == "$99,750.00"
    void_entry(tab, "Margaret Okafor's payment of $100,000.00")
    expect tab.screen().contains("Void a repayment first.")
    void_entry(tab, "Margaret Okafor's repayment of $250.00")
    expect figures(tab, 1)[1] == "$100,000.00"
    expect entry(tab, 1) == ["Margaret Okafor", "Void repayment", "Mar 1, 2027", "", "$250.00"]

    // Her own voiding doesn't put the screen out of date.
    tab.click("Pay Margaret Okafor")
    expect tab.value("Amount") == "" and tab.value(reference_field) == ""
    tab.type("Amount", "62000")
    tab.click("Record the payment")
    expect figures(tab, 1)[2] == "$0.00" and not tab.is_visible("Pay Margaret Okafor")
  })
}

test "a screen that was loaded before another payment records nothing until it's pressed again" {
  play(() => {
    (ann, id) = ann_with_sample()
    tab = ann.open_tab("/estates/{id}/payments")
    ann.send(paying(ann, id, hales.margaret, 100_000.00))
    expect becomes_true(15s, () => figures(tab, 1)[1] == "$100,000.00")
    pay(tab, "Margaret Okafor", "1.00")
    expect figures(tab, 1)[1] == "$100,000.00" and tab.has_text(css("dialog"), "changed")
    tab.set_network(:lost_reply(1))
    tab.click("Record the payment")
    expect becomes_true(15s, () => tab.count(css("dialog")) == 0)
    expect figures(tab, 1)[1] == "$100,001.00"
  })
}

test "a round's payments are shown first, and shown again if they change before she agrees" {
  play(() => {
    (ann, id) = ann_with_sample()
    ann.send(paying(ann, id, hales.margaret, 100_000.00))
    tab = ann.open_tab("/estates/{id}/payments")
    preview(tab, 50)
    expect payouts(tab)[3] == "$13,500.00"
    ann.send(paying(ann, id, hales.lily, 5_000.00))
    tab.type("Date", "2026-12-01")
    tab.type(reference_field, "first round")
    tab.click("Record the round")
    expect tab.has_text(css("dialog"), "has changed") and tab.count(css(".entries tbody tr")) == 2
    expect payouts(tab)
      == ["Anna Hale", "$27,000.00", "Lily Hale", "$8,500.00", "Noah Hale", "$13,500.00"]
    expect tab.is_visible("3 payments, $49,000.00 in all")

    tab.click("Record the round")
    expect figures(tab, 5)[1] == "$154,000.00"
    expect entry(tab, 2) == ["Lily Hale", "Payment", "Dec 1, 2026", "first round", "$8,500.00"]
    preview(tab, 50)
    expect tab.is_visible("A round of 50% would pay nobody.")
    preview(tab, 101)
    expect tab.is_visible("Enter a whole percentage from 1 to 100.")
  })
}

test "what's in hand beyond what's held is explained" {
  play(() => {
    (ann, id) = ann_with_sample()
    set_value(ann, id, 1_000.00)
    ann.send(paying_round(ann, id, 100))
    tab = ann.open_tab("/estates/{id}/payments")
    expect tab.texts(css(".stats dd")) == ["$444.46", "$444.44"]
    expect tab.has_text(css(".footnote"), "$0.02 is left by rounding.")

    childless = ann.send(Server.estates.open(EstateDetails { name: "Otto", value: 70.00 }))
    ann.send(confirming(ann, childless, 0))
    tab.visit("/estates/{childless}/payments")
    expect figures(tab, 1) == ["$0.00", "$0.00", "$0.00", "$0.00"]
    expect tab.has_text(css(".footnote"), "$70.00 is without an heir.")
  })
}

test "the details form says why the value can't be cleared, nor the currency changed" {
  play(() => {
    (ann, id) = ann_with_sample()
    ann.send(paying(ann, id, hales.anna, 54_000.00))
    tab = ann.open_tab("/estates/{id}/details")
    tab.type("Value to divide (optional)", "")
    tab.click("Save")
    expect tab.is_visible("The value can't be cleared unless every payment and repayment is void.")
    tab.type("Value to divide (optional)", "45,000")
    tab.type("Currency", "EUR")
    tab.click("Save")
    expect tab.has_text(css("main form"), "The currency can't be changed")
  })
}
