// No name turns the words or amounts around it.
import calls { Edit }
import email { Email }
import test_tabs { BrowserTab, css }
import server/scenarios
import ../share/direction { direction_safe }
import ./estates { EstateDetails }
import ./helpers/entries { paying, statement_in }
import ./helpers/hales { ann_with_sample }
import ./helpers/page { preview, search_for, search_summary }
import ./helpers/tree { add_heir, events_in, pass_to_heir, removing_person, rename, reopening }
import ./helpers/users { admitting, joined }
import ./interview
import ./invitations
import ./main { play }
import ./relatives
import ./tips

with scenarios, test_tabs

test "an override at the end of a name turns neither the overpaid warning nor the history" {
  play(() => {
    (ann, id) = ann_with_sample()
    rename(ann, id, hales.margaret, "Margaret Okafor\u{202e}")
    ann.send(paying(ann, id, hales.margaret, 12_500.00))
    ann.send(reopening(ann, id, 0))
    _ = ann.send(Server.interview.add_child(id, 0, "Tom\u{202e}", :living))
    tab = ann.open_tab("/estates/{id}")
    expect tab.texts(css(".overpaid b")) == ["Margaret Okafor is overpaid by $12,500.00."]
    tab.click("History")
    expect tab.texts(css(".history div"))[..4] == [
      "Added Tom (living) as a child of Edith Hale.",
      "Reopened the list of Edith Hale's children.",
      "Recorded a payment of $12,500.00 to Margaret Okafor.",
      "Renamed Margaret Okafor to Margaret Okafor.",
    ]
  })
}

test "an override isn't shown in the name of someone who was removed, or of a blocked executor" {
  play(() => {
    (ann, id) = ann_with_sample()
    rename(ann, id, hales.noah, "Noah\u{202e} Hale")
    ann.send(paying(ann, id, hales.noah, 1_250.00))
    ann.send(removing_person(ann, id, hales.noah))
    tab = ann.open_tab("/estates/{id}")
    expect tab.texts(css(".overpaid b")) == ["Noah Hale is overpaid by $1,250.00."]
    tab.click("Payments")
    search_for(tab, "noah hale")
    expect search_summary(tab) == "1 entry matches “noah hale”. Total: $1,250.00"
    expect tab.texts(css(".entries .name")) == ["Noah Hale"]
    tab.click("Repayment from Noah Hale")
    expect tab.texts(css("dialog h2")) == ["A repayment from Noah Hale"]
    expect_forwards(tab)

    mal = joined("mal", known_as: "Mal\u{202e}")
    unwanted_id = mal.send(Server.estates.open_sample())
    mal.send(admitting(unwanted_id, "ann"))
    ann.send(Server.invitations.block(unwanted_id))
    tab.visit("/account")
    expect tab.texts(css(".blocked div")) == ["Mal (mal@example.com)"]
  })
}

test "a reply has each name as it was saved, and only the page leaves an override out" {
  play(() => {
    (ann, id) = ann_with_sample()
    rename(ann, id, hales.noah, "Noah\u{202e} Hale")
    ann.send(paying(ann, id, hales.noah, 5.00))
    expect Str(statement_in(ann, id).rows[3].name) == "Noah\u{202e} Hale"
    expect events_in(ann, id)[0] == "Recorded a payment of $5.00 to Noah\u{202e} Hale."
  })
}

// ## Every screen

const overrides = "\u{202a}\u{202b}\u{202c}\u{202d}\u{202e}\u{2066}\u{2067}\u{2068}\u{2069}"
const right_to_left = "\u{200f}\u{61c}שع"

// Besides an override, one right-to-left letter draws in any number or other such letter that
// follows it, until a left-to-right letter or mark comes between them.
fn reads_forwards(line: Str) -> Bool {
  var is_turned = false
  for letter in line.chars {
    turns = right_to_left.chars.list().has(letter)
    if overrides.chars.list().has(letter) or (is_turned and (turns or letter.is_digit())) {
      return false
    }

    if turns { is_turned = true }
    if letter is 'a'..='z' | 'A'..='Z' | '\u{200e}' { is_turned = false }
  }

  true
}

// A field holds a name as it was typed, in a box of its own.
fn expect_forwards(tab: BrowserTab) {
  lines = tab.screen().lines().filter(line => not line.contains(": \"")).map(line => Text(line))
  expect (lines + [tab.title()]).filter(line => not reads_forwards(line)) == []
}

fn press_each(tab: BrowserTab, selectors: [Str]) {
  for selector in selectors {
    tab.click(css(selector))
    expect_forwards(tab)
    tab.press("escape")
  }
}

test "with overrides or a Hebrew letter in every name, each screen and refusal reads forwards" {
  set_time_limit(5m)
  mark = each(overrides, "\u{5e9}")
  play(() => {
    ann = joined("ann", known_as: "Ann{mark}")
    id = ann.send(Server.estates.open_sample())
    was = ann.send(Server.estates.show(id))
    renaming = Edit.of(was.details, EstateDetails { ..was.details, name: "Edith{mark}" })
    _ = ann.send(Server.estates.update(id, renaming))
    for person in was.report.people[1..] {
      rename(ann, id, person.id, "{person.details.name}{mark}")
    }

    // Anna is paid and dies, Kit inherits from her, and June has two children so far.
    ann.send(paying(ann, id, hales.anna, 5.00))
    kit = pass_to_heir(ann, id, hales.anna, "Kit{mark}")
    _ = ann.send(Server.interview.add_child(id, hales.june, "Sam{mark}", :living))
    bo = joined("bo", known_as: "Bo{mark}")
    address = Email.read("bo@example.com") else panic("not an address")
    ann.send(Server.relatives.admit(id, "Bo{mark}", address))
    his = bo.open_tab("/")
    expect_forwards(his)
    bo.send(Server.invitations.accept(id))
    bo.send(Server.tips.send(id, kit, "A tip"))
    for path in ["/", "/new", "/estates/{id}/tips"] {
      his.visit(path)
      expect_forwards(his)
    }

    tab = ann.open_tab("/")
    for (screen, buttons) in [
      ("", List<Str>()),
      ("?person={kit}", []),
      ("/tips", []),
      ("/history", []),
      ("/relatives", [".relatives button"]),
      ("/details", ["main button.danger"]),
      (
        "/payments?search=Anna Hale{mark}",
        [".account tr:nth-child(2) button", ".entries td button"],
      ),
      ("/payments", [".account button[aria-label^=Repayment]"]),
      ("/tree?person={kit}", ["[aria-label^='Edit K']", "[aria-label^='Remove K']"]),
      ("/tree?person={hales.clara}", ["[role=tab]:last-child"]),
      ("/questions?person={hales.june}", []),
    ] {
      tab.visit("/estates/{id}{screen}")
      expect_forwards(tab)
      press_each(tab, buttons)
    }

    tab.type("Child's name", "Sam{mark}")
    for (button, refusal) in [
      ("Add child", "is already"),
      ("These 2 are all the children", "hasn't"),
    ] {
      tab.click(button)
      expect tab.has_text(css("body"), refusal)
      expect_forwards(tab)
    }

    tab.visit("/estates/{id}/questions")
    tab.click("Yes, they are living")
    expect_forwards(tab)
    tab.click("Payments")
    preview(tab, 50)
    expect_forwards(tab)
    tab.click("Cancel")
    tab.click("Shares")
    expect reads_forwards(tab.attribute(css(".part:first-child"), "data-tip") else panic("no tip"))
    expect ann.send(paying(ann, id, hales.anna, 1.00)) fails e and reads_forwards(e.message)
    expect ann.send(Server.interview.add_child(id, kit, "Una", :living)) fails e
      and reads_forwards(e.message)
  })
}

test "each such mark or letter is made safe, wherever it is in a name" {
  (before, after) = (each("", "a", "1 "), each("", "a", " -"))
  for letter in "{overrides}{right_to_left}".chars {
    name: Text = "{before}{letter}{after}"
    expect reads_forwards("{direction_safe(name)}, {direction_safe(name)}: 1/3")
  }
}

test "a Hebrew name is accepted, and is shown with its letters as they were typed" {
  play(() => {
    (ann, id) = ann_with_sample()
    _ = add_heir(ann, id, hales.edith, "שרה לוי")
    expect ann.open_tab("/estates/{id}").texts(css(".row-link")).last() == "שרה לוי\u{200e}"
  })
}

test "a name that another device has just saved doesn't turn the question of which to keep" {
  play(() => {
    (ann, id) = ann_with_sample()
    tab = ann.open_tab("/estates/{id}/questions?person={hales.june}")
    tab.click("Edit Clara Marsh")
    tab.type("Name", "Clare")
    rename(ann, id, hales.clara, "Clarrie\u{202e}")
    tab.click("Save")
    expect tab.has_text(css("dialog"), "This changed to “Clarrie” while you were editing.")
    tab.click("Keep mine")
    tab.click("Save")
    expect tab.texts(css(".children div")) == ["Clare"]
  })
}
