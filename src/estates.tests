import test_tabs { css, open_tab }
import server/scenarios
import ./account { join_by_form, joined }
import ./main { play }

with scenarios

test "someone joins and opens an estate, which is listed for nobody else" with test_tabs {
  play(() => {
    tab = open_tab("/")
    join_by_form(tab, "ann")
    tab.type("Who has died?", "Edith Hale")
    tab.click("Open the estate")
    expect tab.texts(css("li")) == ["Edith Hale"]
    expect joined("bo").send(Server.estates.list()).is_empty()
  })
}
