// A new name that shows as nothing is refused.
import test_tabs { css }
import server/scenarios
import ./estates { ann_with_sample, id_of }
import ./main { play }

with scenarios

test "a child or a deceased whose name shows as nothing is refused" with test_tabs {
  blank = each("\u{0}", "\u{3164}", "\u{2800}")
  play(() => {
    (ann, id) = ann_with_sample()
    tab = ann.open_tab("/estates/{id}/questions?person={id_of("June Marsh")}")
    tab.paste("Child's name", blank)
    tab.click("Add child")
    expect tab.texts(css(".children div")) == ["Clara Marsh"] and tab.is_visible("Enter a name.")
    tab.visit("/new")
    tab.paste("Who has died?", blank)
    tab.click("Start the interview")
    expect ann.send(Server.estates.list()).size == 1 and tab.is_visible("Enter a name.")
  })
}
