// The interview, through the page.
import test_tabs { BrowserTab, css, open_tab }
import server/scenarios { wait }
import ./estates
import ./helpers/hales { ann_with_sample }
import ./helpers/page { join_by_form }
import ./helpers/tree { confirming, rename, shares_in }
import ./helpers/users { joined }
import ./interview
import ./main { play }

with scenarios, test_tabs

fn add_child(tab: BrowserTab, name: Str, status: Str) {
  tab.type("Child's name", name)
  tab.click(css("input[value={status}]"))
  tab.click("Add child")
}

fn asked(tab: BrowserTab) -> Text { tab.texts(css(".question h2")).join("") }

test "the interview asks only about the dead and the unknown" {
  play(() => {
    ann = joined("ann")
    tab = ann.open_tab("/new")
    tab.type("Who has died?", "Otto ")
    tab.click("Start the interview")
    expect asked(tab) == "Who are Otto's children?"
    expect tab.is_visible("The whole estate is held until this is answered.")
    for (name, status) in [("Pia", "living"), (" Rolf ", "dead"), ("Sven", "unknown")] {
      add_child(tab, name, status)
    }

    expect tab.texts(css(".children .badge")) == ["Living", "Dead", "Unknown"]
    tab.click("These 3 are all the children")

    expect tab.texts(css(".questions span"))
      == ["Who are Rolf's children?", "1/3", "Is Sven still living?", "1/3"]
    tab.click("There were no children")
    expect asked(tab) == "Is Sven still living?"
    expect tab.is_visible("1/2 of the estate is held until this is answered.")
    tab.click("No, they have died")
    expect asked(tab) == "Who are Sven's children?"
    for name in ["Tove", "Ulf"] { add_child(tab, name, "living") }
    tab.click("These 2 are all the children")

    expect tab.is_visible("There are no open questions")
    expect shares_in(ann, ann.send(Server.estates.list())[0].id)
      == ["Pia 1/2", "Tove 1/4", "Ulf 1/4"]
  })
}

test "the example in README.md goes as it says" {
  play(() => {
    tab = open_tab("/")
    join_by_form(tab, "ann")
    tab.click("Try a sample family")
    annas = css("tbody tr:nth-child(2) td:nth-child(n+3)")
    expect tab.texts(annas) == ["May rise to 1/6", "1/9", "$54,000.00"]
    tab.click("Continue the interview")
    expect asked(tab) == "Is Peter Hale still living?"
    for button in ["No, they have died", "There were no children", "Shares"] { tab.click(button) }
    expect tab.texts(annas) == ["Settled", "1/6", "$81,000.00"]
    tab.click("Anna Hale")
    expect tab.is_visible("No open question can change this share.")
  })
}

test "questions can be answered in any order" {
  play(() => {
    (ann, id) = ann_with_sample()
    tab = ann.open_tab("/estates/{id}/questions")
    tab.click("Who are June Marsh's children?")
    expect tab.is_visible("1/3 of the estate ($162,000.00) is held until this is answered.")
    tab.click("This is the only child")
    expect asked(tab) == "Is Peter Hale still living?"
    tab.click("Yes, they are living")
    expect shares_in(ann, id)[4..] == ["Peter Hale 1/9", "Clara Marsh 1/3"]
  })
}

test "a child who is entered twice, or typed and never added, is pointed out" {
  play(() => {
    (ann, id) = ann_with_sample()
    tab = ann.open_tab("/estates/{id}/questions?person={hales.june}")
    add_child(tab, "clara marsh", "living")
    expect tab.has_text(css("body"), "clara marsh is already listed.")
    tab.type("Child's name", "Sam")
    if each(false, true) { tab.reload() }
    tab.click("This is the only child")
    expect tab.is_visible("Sam hasn't been added yet. Add them, or clear the name.")
    expect asked(tab) == "Who are June Marsh's children?"
  })
}

test "a child is added once, whatever the network does" {
  play(() => {
    (ann, id) = ann_with_sample()
    tab = ann.open_tab("/estates/{id}/questions?person={hales.june}")
    tab.type("Child's name", "Sam")
    tab.set_network(each(:lost_request(1), :lost_reply(1), :repeat(5s)))
    tab.click("Add child")
    wait(45s)
    expect tab.texts(css(".children div")) == ["Clara Marsh", "Sam"]
    expect tab.value("Child's name") == "" and not tab.has_text(css("body"), "already listed")
  })
}

test "a list isn't confirmed if another device adds a child while the answer is on its way" {
  play(() => {
    (ann, id) = ann_with_sample()
    tab = ann.open_tab("/estates/{id}/questions?person={hales.june}")
    tab.set_network(:late_request(2s))
    tab.click("This is the only child")
    _ = ann.send(Server.interview.add_child(id, hales.june, "Sam", :living))
    wait(15s)
    expect tab.has_text(css("body"), "This estate has changed since you saw it.")
    expect tab.is_visible("These 2 are all the children")
  })
}

test "a child who arrives after another device has confirmed the list is kept, and reopens it" {
  play(() => {
    (ann, id) = ann_with_sample()
    tab = ann.open_tab("/estates/{id}/questions?person={hales.june}")
    tab.set_network(:late_request(2s))
    add_child(tab, "Sam", "living")
    ann.send(confirming(ann, id, hales.june))
    expect shares_in(ann, id)[4..] == ["Clara Marsh 1/3"]
    wait(15s)
    expect tab.texts(css(".children div")) == ["Clara Marsh", "Sam"]
    expect shares_in(ann, id)[4..].is_empty()
  })
}

test "either kind of answer can be undone" {
  play(() => {
    (ann, id) = ann_with_sample()
    (person, answer) =
      each((hales.peter, "No, they have died"), (hales.june, "This is the only child"))
    before = ann.send(Server.estates.show(id)).report
    tab = ann.open_tab("/estates/{id}/questions?person={person}")
    tab.click(answer)
    expect ann.send(Server.estates.show(id)).report != before
    tab.click("Undo")
    expect ann.send(Server.estates.show(id)).report == before
  })
}

test "an answer can't be undone once another device has changed the estate" {
  play(() => {
    (ann, id) = ann_with_sample()
    tab = ann.open_tab("/estates/{id}/questions?person={hales.peter}")
    tab.click("Yes, they are living")
    rename(ann, id, hales.anna, "Anna Shaw")
    tab.click("Undo")
    expect tab.is_visible("This estate has changed since you saw it. Check it, and then try again.")
    expect shares_in(ann, id).has("Peter Hale 1/9")
  })
}
