// These search from the payments screen, and compare what it shows with answers that were worked
// out by hand.
import test_tabs { BrowserTab, css }
import server/scenarios { becomes_true, wait }
import ./helpers/entries { paying, voiding }
import ./helpers/hales { ann_with_sample, ann_with_six_entries }
import ./helpers/page { pay, search_for, search_summary, void_entry }
import ./helpers/tree { set_value }
import ./helpers/users { admitted }
import ./main { play }
import ./state { Reference }

with scenarios, test_tabs

const box = "Search by name or reference"

fn amounts(tab: BrowserTab) -> List<Text> { tab.texts(css(".entries td.card-top")) }

test "a search lists, counts and totals its matches, and doesn't narrow the account" {
  play(() => {
    (ann, id) = ann_with_six_entries()
    tab = ann.open_tab("/estates/{id}/payments")
    statement = tab.texts(css(".account td"))
    search_for(tab, " LILY ")
    expect amounts(tab) == ["$500.00", "$8,500.00", "$5,000.00"]
    expect tab.texts(css(".entries td:nth-child(2)")) == ["Repayment", "Payment", "Payment"]
    expect search_summary(tab) == "3 entries match “LILY”. Total: $13,000.00"
    for (text, expected) in [
      ("hale", "5 entries match “hale”. Total: $53,500.00"),
      ("4417", "1 entry matches “4417”. Total: $100,000.00"),
      ("Cheque 441", "2 entries match “Cheque 441”. Total: $105,000.00"),
      ("december", "3 entries match “december”. Total: $49,000.00"),
      ("refund", "1 entry matches “refund”. Total: -$500.00"),
    ] {
      search_for(tab, text)
      expect search_summary(tab) == expected and tab.texts(css(".account td")) == statement
    }

    expect tab.count(css(".account tbody tr")) == 5 and statement.has("$153,500.00")
    tab.back()
    expect tab.value(box) == "december" and amounts(tab).size == 3
    tab.click("Clear")
    expect tab.value(box) == "" and amounts(tab).size == 6 and search_summary(tab) == ""
  })
}

test "the screen says if nothing matches, lists all for spaces, and refuses 101 characters" {
  play(() => {
    (ann, id) = ann_with_six_entries()
    tab = ann.open_tab("/estates/{id}/payments")
    for text in ["Clara", "Hale Lily", "%", ".*", "x".repeat(100)] {
      search_for(tab, text)
      expect search_summary(tab) == "Nothing matches “{text}”." and amounts(tab).is_empty()
    }

    search_for(tab, "   ")
    expect amounts(tab).size == 6 and search_summary(tab) == ""
    search_for(tab, "x".repeat(101))
    expect tab.is_visible("Keep the search to 100 characters.") and amounts(tab).size == 6
    tab.click("History")
    expect tab.count(css(".history li")) == 5
  })
}

test "until a slow search is answered, the box keeps it, and the last total keeps its own words" {
  play(() => {
    (ann, id) = ann_with_six_entries()
    tab = ann.open_tab("/estates/{id}/payments?search=lily")
    tab.set_network(:late_reply(3s), only: "noah")
    search_for(tab, "noah")
    expect tab.value(box) == "noah"
      and search_summary(tab) == "3 entries match “lily”. Total: $13,000.00"
    expect becomes_true(
      15s,
      () => search_summary(tab) == "1 entry matches “noah”. Total: $13,500.00",
    )
  })
}

test "what's special in an address isn't special in a search" {
  play(() => {
    (ann, id) = ann_with_sample()
    reference: Reference = "a+b &all=true #1 %41 é/?"
    ann.send(paying(ann, id, hales.anna, 1.00, reference: reference))
    tab = ann.open_tab("/estates/{id}/payments")
    search_for(tab, reference)
    tab.reload()
    expect search_summary(tab) == "1 entry matches “{reference}”. Total: $1.00"
    expect tab.value(box) == reference
  })
}

test "the search stays as entries are voided and recorded, for a relative too" {
  play(() => {
    (ann, id) = ann_with_six_entries()
    bo = admitted(ann, id, "bo")
    (hers, his) = (ann.open_tab("/estates/{id}/payments"), bo.open_tab("/estates/{id}/payments"))
    expect his.is_visible("Search by name")
    search_for(his, "4417")
    expect search_summary(his) == "Nothing matches “4417”."
    expect his.is_visible("Only the executor can search by reference.")
    search_for(his, "okafor")
    expect search_summary(his) == "1 entry matches “okafor”. Total: $100,000.00"
    for tab in [hers, his] {
      search_for(tab, "lily")
      expect search_summary(tab) == "3 entries match “lily”. Total: $13,000.00"
    }

    void_entry(hers, "Lily Hale's payment of $5,000.00")
    for tab in [hers, his] {
      expect becomes_true(
        15s,
        () => search_summary(tab) == "3 entries match “lily”. Total: $8,000.00",
      )
      expect amounts(tab).size == 3 and tab.texts(css(".entries .badge")) == ["Void payment"]
    }

    pay(hers, "Lily Hale", "0.07")
    ann.send(paying(ann, id, hales.noah, 1.00))
    wait(15s)
    for tab in [hers, his] {
      expect search_summary(tab) == "4 entries match “lily”. Total: $8,000.07"
      expect tab.value(css("[type=search]")) == "lily"
    }

    expect not his.received_text().contains("cheque")
  })
}

test "the last 100 matches are listed, and on request the rest of them and no others" {
  play(() => {
    (ann, id) = ann_with_six_entries()
    for _ in 0..150 { ann.send(paying(ann, id, hales.anna, 1.00)) }
    tab = ann.open_tab("/estates/{id}/payments")
    search_for(tab, "4417")
    expect amounts(tab) == ["$100,000.00"]
    search_for(tab, "anna")
    expected = "151 entries match “anna”. Total: $27,150.00"
    expect search_summary(tab) == expected and amounts(tab) == List.filled(100, Text("$1.00"))
    expect tab.screen().contains("51 earlier entries aren't listed.")
    tab.click("Show all matches")
    expect search_summary(tab) == expected
    expect amounts(tab) == List.filled(150, Text("$1.00")) + [Text("$27,000.00")]
    search_for(tab, "hale")
    expect amounts(tab).size == 100
  })
}

test "void entries can be searched once the estate has no value" {
  play(() => {
    (ann, id) = ann_with_sample()
    ann.send(paying(ann, id, hales.anna, 5.00))
    ann.send(voiding(ann, id, 0))
    set_value(ann, id, none, currency: :eur)
    tab = ann.open_tab("/estates/{id}/payments")
    search_for(tab, "anna")
    expect search_summary(tab) == "1 entry matches “anna”. Total: €0.00"
      and amounts(tab) == ["$5.00"]
  })
}

test "the longest search fits a phone, and a printout says what was searched for" {
  play(() => {
    (ann, id) = ann_with_six_entries()
    tab = ann.open_tab("/estates/{id}/payments")
    tab.resize(390, 800)
    search_for(tab, "W".repeat(100))
    expect not tab.overflows_horizontally(css("html"))
    search_for(tab, "lily")

    // This is typed, but never searched for.
    tab.type(box, "noah")
    tab.set_printing(true)
    expect search_summary(tab) == "3 entries match “lily”. Total: $13,000.00"
    expect tab.is_visible(css(".found")) and not tab.is_visible(css("main :is(button, input)"))
  })
}
