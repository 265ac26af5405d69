// Admitting a relative, and what they then see, through the page.
import test_tabs { css, open_tab }
import server/scenarios { becomes_true }
import ./helpers/hales { ann_with_sample }
import ./helpers/page { join_by_form }
import ./helpers/users { admitted }
import ./main { play }

with scenarios, test_tabs

test "a relative joins by the link, follows the executor's answers, and is shut out when removed" {
  set_time_limit(2m)
  play(() => {
    (ann, id) = ann_with_sample()
    executor = ann.open_tab("/estates/{id}/relatives")
    executor.type("Their name", "Cousin Bo")
    executor.type("Their email", "Bo@example.com")
    executor.click("Admit")
    expect executor.texts(css(".relatives b, .relatives div small"))
      == ["Cousin Bo", "bo@example.com"]

    executor.click("Copy the link")
    expect executor.copied() is some(link)
      and link.starts_with("http")
      and link.ends_with("/estates/{id}")

    relative = open_tab("/estates/{id}", browser: "phone")
    join_by_form(relative, "bo")
    expect relative.texts(css("main h2, main dd")) == ["Edith Hale", "ann", "ann@example.com"]
    expect executor.texts(css(".relatives .badge")) == ["Invited"]
    relative.click("Accept Edith Hale from ann@example.com")
    expect becomes_true(15s, () => executor.texts(css(".relatives .badge")) == ["Accepted"])
    expect relative.texts(css(".stats .fraction")) == ["5/9", "4/9", "None"]
    executor.visit("/estates/{id}/questions")
    executor.click("Yes, they are living")
    expect becomes_true(
      15s,
      () => relative.texts(css(".stats .fraction")) == ["2/3", "1/3", "None"],
    )

    executor.click("Relatives")
    executor.click("Remove bo@example.com")
    executor.click("Remove access")
    expect becomes_true(15s, () => relative.has_text(css("h1"), "hasn't admitted you"))
    expect not relative.has_text(css("body"), "Hale")
  })
}

test "a relative sees the questions and the tree, with no way to change them" {
  play(() => {
    (ann, id) = ann_with_sample()
    tab = admitted(ann, id, "bo").open_tab("/estates/{id}/questions")
    expect tab.count(css(".questions a")) == 2 and tab.count(css(".question button")) == 0
    tab.click("Who are June Marsh's children?")
    expect tab.texts(css(".children div")) == ["Clara Marsh"]
    expect tab.count(css(".question button")) == 0
    tab.click("Tree")
    tab.click("Robert Hale: Dead · 1/3 passes down")
    expect tab.count(css(".corrections")) == 0
    expect not tab.is_visible("Relatives") and not tab.is_visible("Details")
  })
}

test "a relative can leave an estate" {
  play(() => {
    (ann, id) = ann_with_sample()
    tab = admitted(ann, id, "bo").open_tab("/")
    expect tab.is_visible("ann (ann@example.com) is the executor")
    tab.click("Edith Hale")
    expect tab.is_visible("Executor: ann (ann@example.com)")
    tab.click("Give up my access")
    tab.click("Give up access")
    expect tab.is_visible("No estates yet")
  })
}
