// The tree screen, through the page.
import test_tabs { BrowserTab, css }
import server/scenarios
import ./helpers/hales { ann_with_sample }
import ./helpers/tree { shares_in }
import ./main { play }

with scenarios, test_tabs

test "the chart shows where everyone stands, and the panel says why" {
  play(() => {
    (ann, id) = ann_with_sample()
    tab = ann.open_tab("/estates/{id}/tree")
    expect cards(tab) == [
      "Edith Hale: The whole estate",
      "Margaret Okafor: Living · inherits 1/3",
      "Robert Hale: Dead · 1/3 passes down",
      "Anna Hale: Living · inherits 1/9",
      "David Hale: Dead · 1/9 passes down",
      "Lily Hale: Living · inherits 1/18",
      "Noah Hale: Living · inherits 1/18",
      "Peter Hale: Unknown · 1/9 held",
      "Walter Hale: Dead · drops out",
      "June Marsh: Dead · 1/3 held",
      "Clara Marsh: Living · share pending",
    ]

    // Walter is in the second column and the sixth row, and his mother is level with the fourth.
    expect tab.attribute(css(".line-drops_out"), "d") == "M 188 247 C 208 247 208 383 228 383"
    expect tab.attribute(css(".line-drops_out"), "stroke-width") == "1.5"

    tab.click("Clara Marsh: Living · share pending")
    expect tab.texts(css(".steps p, .outlook"))[1..] == [
      "This is held until all of June Marsh's children are listed.",
      "Clara Marsh's share can't be worked out until then.",
      "It could reach 1/3 of the estate, if the open questions turn up nobody else.",
    ]
  })
}

test "on a phone the chart is at full size, clear of its buttons, and lets the page scroll" {
  play(() => {
    (ann, id) = ann_with_sample()
    tab = ann.open_tab("/estates/{id}/tree")
    tab.resize(390, 800)
    if each(true, false) {
      tab.reload()
      tab.click("Chart")
    }

    (frame, faces) = (tab.bounding_box(css(".chart")), tab.bounding_boxes(css(".person .face")))
    buttons = ["Zoom in", "Zoom out", "Show all"].map(label => tab.bounding_box(label))
    expect faces.size == 11 and not tab.overflows_horizontally(css("html"))
    for face in faces {
      expect face.width >= 172.0 and face.x + face.width <= frame.x + frame.width
      expect not buttons.any(button => button.overlaps(face))
      expect faces.count(other => other.overlaps(face)) == 1
    }

    tab.finger_down(css(".chart"), 330.0, 300.0)
    pressed_at = tab.bounding_box(css(".chart")).y
    tab.finger_move(css(".chart"), 330.0, 100.0)
    tab.finger_up()
    expect tab.bounding_box(css(".chart")).y < pressed_at
  })
}

test "on a phone, Chart and Outline stay clear of their buttons' edges, whichever is chosen" {
  play(() => {
    (ann, id) = ann_with_sample()
    tab = ann.open_tab("/estates/{id}/tree")
    tab.resize(390, 800)
    for chosen in ["Chart", "Outline"] {
      tab.click(chosen)
      words = tab.bounding_boxes(css("[role=tab] span"))
      expect words.size == 2
      for at, button in tab.bounding_boxes(css("[role=tab]")) {
        expect words[at].x - button.x >= 8.0
        expect button.x + button.width - (words[at].x + words[at].width) >= 8.0
      }
    }
  })
}

test "the outline lists everyone, and selects as the chart does" {
  play(() => {
    (ann, id) = ann_with_sample()
    tab = ann.open_tab("/estates/{id}/tree")
    tab.click("Outline")
    expect tab.count(css("[role=treeitem]")) == 11 and tab.count(css("[aria-level='4']")) == 2
    tab.click(css("[role=treeitem]", showing: "Anna Hale"))
    expect tab.texts(css("aside h2, aside .amount")) == ["Anna Hale", "$54,000.00"]
  })
}

test "a wrong status is corrected, and then put back with nothing lost" {
  play(() => {
    (ann, id) = ann_with_sample()
    before = shares_in(ann, id)
    tab = ann.open_tab("/estates/{id}/tree?person={hales.robert}")
    tab.click("Edit Robert Hale")
    tab.click(css("input[value=living]"))
    expect tab.is_visible("Their 5 descendants will count only if they're marked as dead again.")
    tab.click("Save")
    expect cards(tab).size == 6
    expect shares_in(ann, id) == ["Margaret Okafor 1/3", "Robert Hale 1/3"]

    tab.click("Edit Robert Hale")
    tab.click(css("input[value=dead]"))
    tab.click("Save")
    tab.click("Open question: Who are Robert Hale's children?")
    tab.click("These 3 are all the children")
    expect shares_in(ann, id) == before
  })
}

test "removing someone warns of their descendants, and holds their parent's share" {
  play(() => {
    (ann, id) = ann_with_sample()
    tab = ann.open_tab("/estates/{id}/tree?person={hales.david}")
    tab.click("Remove David Hale")
    expect tab.has_text(css("dialog"), "This also removes 2 descendants.")
    tab.click(css("dialog .danger"))
    expect cards(tab).size == 8 and cards(tab).has("Robert Hale: Dead · 1/3 held")
  })
}

test "reopening a branch that dropped out brings it back into the interview" {
  play(() => {
    (ann, id) = ann_with_sample()
    tab = ann.open_tab("/estates/{id}/tree?person={hales.walter}")
    tab.click("Reopen the list of children")
    expect tab.texts(css(".question h2")) == ["Who are Walter Hale's children?"]
    expect shares_in(ann, id)[0] == "Margaret Okafor 1/4"
  })
}

fn cards(tab: BrowserTab) -> List<Text> {
  (names, summaries) = (tab.texts(css(".person .name")), tab.texts(css(".person .summary")))
  List.filled_by(names.size, at => "{names[at]}: {summaries[at]}")
}
