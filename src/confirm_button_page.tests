// ConfirmButton, which asks a question before it acts.
import test_tabs { css }
import server/scenarios { wait }
import ./helpers/entries { entries_in, paying }
import ./helpers/hales { ann_with_sample }
import ./helpers/users { admitted }
import ./main { play }

with scenarios, test_tabs

test "a question that's declined, or overtaken by another device, voids nothing until it's asked again" {
  is_asked_first = each(true, false)
  play(() => {
    ((ann, id), void) = (ann_with_sample(), "Void Anna Hale's payment of $5.00")
    ann.send(paying(ann, id, hales.anna, 5.00))
    tab = ann.open_tab("/estates/{id}/payments")
    tab.click(void)
    tab.click("Cancel")
    expect tab.is_focused(void)

    if is_asked_first { tab.click(void) }
    ann.send(paying(ann, id, hales.lily, 7.00))
    wait(15s)
    if not is_asked_first { tab.click(void) }
    tab.click("Void it")
    expect tab.screen().contains("changed")
    expect entries_in(ann, id) == ["payment: Lily Hale 7.00 usd", "payment: Anna Hale 5.00 usd"]

    tab.click(void)
    tab.click("Void it")
    expect entries_in(ann, id)
      == ["payment: Lily Hale 7.00 usd", "void payment: Anna Hale 5.00 usd"]
  })
}

test "a button that asks first keeps its screen's style, and so isn't printed" {
  play(() => {
    (ann, id) = ann_with_sample()
    tab = admitted(ann, id, "bo").open_tab("/estates/{id}")
    (facts, button) = (tab.bounding_box(css(".facts")), tab.bounding_box("Give up my access"))
    expect (facts.x + facts.width - (button.x + button.width)).abs() < 1.0
    tab.set_printing(true)
    expect not tab.is_visible("Give up my access")
  })
}
