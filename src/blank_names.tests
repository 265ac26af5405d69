// A new name that shows as nothing is refused.
import calls { Edit }
import email { Email }
import test_tabs { css }
import server/scenarios { TestClient, anonymous }
import ./account
import ./estates { EstateDetails }
import ./family { Details, Name }
import ./helpers/hales { ann_with_sample }
import ./interview
import ./main { play }
import ./relatives

with scenarios

test "a child or a deceased whose name shows as nothing is refused" with test_tabs {
  blank = each("\u{0}", "\u{3164}", "\u{2800}")
  play(() => {
    (ann, id) = ann_with_sample()
    tab = ann.open_tab("/estates/{id}/questions?person={hales.june}")
    tab.paste("Child's name", blank)
    tab.click("Add child")
    expect tab.texts(css(".children div")) == ["Clara Marsh"] and tab.is_visible("Enter a name.")
    tab.visit("/new")
    tab.paste("Who has died?", blank)
    tab.click("Start the interview")
    expect ann.send(Server.estates.list()).size == 1 and tab.is_visible("Enter a name.")
  })
}

const blanks =
  "\u{0}\u{7f} \u{a0}\u{ad}\u{115f}\u{200b}\u{202e}\u{2800}\u{3164}\u{fe0f}\u{ffa0}\u{fffc}"

type Picks = List<u8> where it.size <= 4

// Gives a name to each call that takes one, and returns their statuses.
fn naming_everyone(executor: TestClient, id: Str, name: Name) -> List<Int> {
  shown = executor.send(Server.estates.show(id))
  (estate, child) = (shown.details, shown.report.people[1])
  address = Email.read("bo@example.com") else panic("not an address")
  renaming = Edit.of(child.details, Details { ..child.details, name })
  [
    executor.post_call(Server.estates.open(EstateDetails { name })),
    executor.post_call(Server.estates.update(id, Edit.of(estate, EstateDetails {
      ..estate,
      name,
    }))),
    executor.post_call(Server.interview.add_child(id, hales.june, name, :living)),
    executor.post_call(Server.interview.update_person(id, child.id, renaming)),
    executor.post_call(Server.relatives.admit(id, name, address)),
    anonymous().post_call(Server.account.join(name, address, "a-password", none)),
  ].map(reply => reply.status())
}

test "every call refuses a name of only blanks, and takes it with one letter more" (picks: Picks) {
  set_time_limit(2m)
  letters = blanks.chars.list()
  drawn = picks.map(pick => Text("{letters[pick % letters.size]}")).join("")
  play(() => {
    (ann, id) = ann_with_sample()
    expect naming_everyone(ann, id, "{drawn}\u{3164}") == List.filled(6, 400)
    expect naming_everyone(ann, id, "{drawn}\u{3164}a") == List.filled(6, 200)
  })
}
