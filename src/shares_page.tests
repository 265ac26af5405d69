// These read back the shares screen, and compare it with answers that were worked out by hand.
import test_tabs { BrowserTab, css }
import server/scenarios { becomes_true }
import ./helpers/hales { ann_with_sample }
import ./helpers/tree { confirming, marking }
import ./helpers/users { joined }
import ./interview
import ./main { play }

with scenarios, test_tabs

fn column(tab: BrowserTab, number: Int) -> List<Text> {
  tab.texts(css("tr:has(.row-link) td:nth-child({number})"))
}

test "the sample's shares, reasons, amounts and totals are shown" {
  play(() => {
    tab = joined("ann").open_tab("/")
    tab.click("Try a sample family")
    expect tab.texts(css(".stats dd")) == ["5/9", "$270,000.00", "4/9", "$216,000.00", "None"]
    expect tab.texts(css(".row-link")) == [
      "Margaret Okafor",
      "Anna Hale",
      "Lily Hale",
      "Noah Hale",
      "Held for Peter Hale",
      "Held for June Marsh's children",
    ]
    expect tab.texts(css("td small")) == [
      "Child",
      "Grandchild",
      "Great-grandchild",
      "Great-grandchild",
      "Grandchild",
      "So far: Clara Marsh",
    ]
    expect column(tab, 2) == [
      "1/3 of the estate",
      "1/3 of Robert Hale's 1/3",
      "1/2 of David Hale's 1/9",
      "1/2 of David Hale's 1/9",
      "1/3 of Robert Hale's 1/3",
      "1/3 of the estate",
    ]
    expect column(tab, 3)
      == ["Settled", "May rise to 1/6", "May rise to 1/12", "May rise to 1/12", "Held", "Held"]
    expect column(tab, 4) == ["1/3", "1/9", "1/18", "1/18", "1/9", "1/3"]
    expect column(tab, 5)
      == ["$162,000.00", "$54,000.00", "$27,000.00", "$27,000.00", "$54,000.00", "$162,000.00"]
    expect tab.has_text(css(".unsettled"), "2 questions are still open.")
    expect not tab.has_text(css(".footnote"), "rounded down")
  })
}

test "each part of the bar is as wide as its share" {
  play(() => {
    (ann, id) = ann_with_sample()
    tab = ann.open_tab("/estates/{id}")
    for i, width in ["33.3", "11.1", "5.5", "5.5", "11.1", "33.3"] {
      expect (tab.attribute(css(".part:nth-child({i + 1})"), "style") else "").contains(
        "width: {width}"
      )
    }

    expect tab.texts(css(".part-held b")) == ["1/9", "1/3"]
  })
}

test "a share is explained step by step, and the explanation follows an answer" {
  play(() => {
    (ann, id) = ann_with_sample()
    tab = ann.open_tab("/estates/{id}")
    tab.click("Lily Hale")
    expect tab.texts(css(".steps b")) == ["All", "1/3", "1/9", "1/18"]
    expect tab.texts(css(".steps p, .outlook")) == [
      "Edith Hale's estate is split equally into 3 branches. Walter Hale's branch has no survivors, and isn't counted.",
      "Robert Hale has died, so this share is split equally into 3 branches.",
      "David Hale has died, so this share is split equally into 2 branches.",
      "Lily Hale is living, and inherits this share.",
      "It could reach 1/12 of the estate, if the open questions turn up nobody else.",
    ]

    ann.send(marking(ann, id, hales.peter, :living))
    expect becomes_true(15s, () => tab.is_visible("No open question can change this share."))
  })
}

test "a share is settled if a sibling's branch survives, whether or not that sibling does" {
  play(() => {
    (ann, id) = ann_with_sample()
    ann.send(marking(ann, id, hales.robert, :unknown))
    tab = ann.open_tab("/estates/{id}")
    expect column(tab, 4) == ["1/3", "1/3", "1/3"]
    expect column(tab, 3) == ["Settled", "Held", "Held"]
  })
}

test "what rounding leaves over is shown" {
  play(() => {
    (ann, id) = ann_with_sample()
    tab = ann.open_tab("/estates/{id}/details")
    tab.type("Value to divide (optional)", "100")
    tab.click("Save")
    tab.click("Shares")
    expect tab.texts(css(".stats dd")) == ["5/9", "$55.54", "4/9", "$44.44", "None"]
    expect tab.has_text(css(".footnote"), "which leaves $0.02 over.")
  })
}

test "an estate is all held at first, and is without an heir if there were no children" {
  play(() => {
    tab = joined("ann").open_tab("/new")
    tab.type("Who has died?", "Otto")
    tab.click("Start the interview")
    tab.click("Shares")
    expect tab.texts(css(".stats dd")) == ["None", "All", "None"]
    tab.click("Continue the interview")
    tab.click("There were no children")
    tab.click("See the shares")
    expect tab.texts(css(".stats dd, .row-link")) == ["None", "None", "All", "No heir"]
  })
}

test "a large family has a row for every share" {
  play(() => {
    (ann, id) = ann_with_sample()
    for number in 1..=117 {
      _ = ann.send(Server.interview.add_child(id, 0, "{number}", :living))
    }

    ann.send(confirming(ann, id, 0))
    fractions = column(ann.open_tab("/estates/{id}"), 4)
    expect fractions.size == 123 and fractions.count(it => it == "1/120") == 119
  })
}
