import tasks
import test_tabs { css }
import server/scenarios
import ./estates
import ./helpers/hales { ann_with_sample }
import ./helpers/users { admitted, joined, removing_relative }
import ./main { play }

with scenarios

test "a relative sends a tip about a question, and the executor deals with it" with test_tabs {
  play(() => {
    (ann, id) = ann_with_sample()
    relative = admitted(ann, id, "bo").open_tab("/estates/{id}/questions")
    relative.click("Tell the executor what you know")
    relative.type("What do you know?", "He wrote to me in May.")
    relative.click("Send to the executor")
    expect relative.texts(css(".tip b")) == ["You"]

    executor = ann.open_tab("/estates/{id}/questions")
    executor.click("Tips 1")
    expect executor.texts(css(".tip p, .tip b"))
      == ["About Peter Hale", "Grandchild, through Robert Hale", "He wrote to me in May.", "bo"]
    executor.click("Dealt with")
    executor.click("Remove it")
    expect executor.is_visible("No tips are waiting.")
  })
}

test "another relative can't see or remove a tip, and a stranger can't send one" {
  play(() => {
    (ann, id) = ann_with_sample()
    (bo, cy) = (admitted(ann, id, "bo"), admitted(ann, id, "cy"))
    bo.send(Server.tips.send(id, 0, "There was a fifth child."))
    removal = Server.tips.remove(id, bo.send(Server.tips.list(id))[0].id)
    expect cy.send(Server.tips.list(id)).is_empty()
      and cy.send(Server.estates.show(id)).tip_count == 0
    expect cy.send(removal) fails e and e.kind is :not_found
    expect joined("mal").send(Server.tips.send(id, 0, "Hello")) fails e and e.kind is :not_found
    bo.send(removal)
    expect ann.send(Server.tips.list(id)).is_empty()
  })
}

test "a removed relative's tips stay with the executor, under their address" {
  play(() => {
    (ann, id) = ann_with_sample()
    bo = admitted(ann, id, "bo")
    bo.send(Server.tips.send(id, 0, "There was a fifth child."))
    ann.send(removing_relative(ann, id, "bo"))
    expect ann.send(Server.tips.list(id)).map(tip => tip.author else "") == ["bo@example.com"]
    expect bo.send(Server.tips.list(id)) fails e and e.kind is :not_found
  })
}

test "two relatives who send tips at once each get 20" {
  play(() => {
    (ann, id) = ann_with_sample()
    senders = [admitted(ann, id, "bo"), admitted(ann, id, "cy")]
    for i in 0..38 { senders[i % 2].send(Server.tips.send(id, 0, "{i}")) }
    simulate(only: [], () => {
      _ = tasks.map_index(6, i => senders[i % 2].post_call(Server.tips.send(id, 0, "More")))
      for sender in senders { expect sender.send(Server.tips.list(id)).size == 20 }
    })
  })
}
