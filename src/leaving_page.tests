// The page asks before it's left, and then warns, only if a change really is unconfirmed.
import test_tabs { BrowserTab, css }
import server/scenarios { wait }
import ./estates { ann_with_sample, id_of, shares_in }
import ./main { play }

with scenarios, test_tabs

// Returns whether the browser asked first, and whether the next page warned.
fn doubts_on_reloading(tab: BrowserTab) -> (Bool, Bool) {
  earlier = tab.browser_messages().size
  tab.reload()
  (
    tab.browser_messages()[earlier..].has("Leave site?"),
    tab.screen().contains("may not have been saved"),
  )
}

test "an answer that's saved isn't in doubt while Undo is offered" {
  (name, answer, share) = each(
    ("Peter Hale", "Yes, they are living", "Peter Hale 1/9"),
    ("June Marsh", "This is the only child", "Clara Marsh 1/3"),
  )

  play(() => {
    (ann, id) = ann_with_sample()
    tab = ann.open_tab("/estates/{id}/questions?person={id_of(name)}")
    tab.click(answer)
    expect tab.is_visible("Your answer about {name} is saved.") and tab.is_visible("Undo")
    expect doubts_on_reloading(tab) == (false, false)
    expect shares_in(ann, id).has(share)
  })
}

test "an answer that the server hasn't replied to is in doubt, and so is undoing one" {
  play(() => {
    (ann, id) = ann_with_sample()
    tab = ann.open_tab("/estates/{id}/questions")
    presses = each(["Yes, they are living"][..], ["Yes, they are living", "Undo"][..])
    for at, button in presses {
      if at == presses.size - 1 { tab.set_network(:late_reply(20s)) }
      tab.click(button)
    }

    expect doubts_on_reloading(tab) == (true, true)
    wait(30s)
    expect shares_in(ann, id).has("Peter Hale 1/9") == (presses.size == 1)
  })
}
