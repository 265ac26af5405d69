// These call the server directly, as anyone could.
import tasks
import server/scenarios { TestClient, kill, start }
import ./estates { EstateDetails }
import ./helpers/hales { ann_with_sample }
import ./helpers/tree { confirming, is_accepted, marking, removing_person, seen_now, shares_in }
import ./helpers/users { admitted, joined }
import ./history
import ./main { play }
import ./model { Model, Step }

with scenarios

test "answers move the held shares to heirs, and outlast a restart" {
  play(() => {
    (ann, id) = ann_with_sample()
    ann.send(marking(ann, id, hales.peter, :dead))
    for parent in [hales.peter, hales.june] { ann.send(confirming(ann, id, parent)) }
    kill()
    start([])
    expect shares_in(ann, id) == [
      "Margaret Okafor 1/3",
      "Anna Hale 1/6",
      "Lily Hale 1/12",
      "Noah Hale 1/12",
      "Clara Marsh 1/3",
    ]
  })
}

test "nothing is decided, overwritten or removed from a screen that's out of date" {
  play(() => {
    (ann, id) = ann_with_sample()
    stale = [
      confirming(ann, id, hales.june),
      marking(ann, id, hales.clara, :dead),
      removing_person(ann, id, hales.clara),
      Server.estates.delete(id, seen_now(ann, id)),
    ]

    ann.send(marking(ann, id, hales.clara, :unknown))
    for call in stale {
      expect ann.send(call) fails e and e.message.contains("has changed since you saw it")
    }

    was = Details { name: "Clara Marsh", status: :living }
    renaming = Server.interview.update_person(id, hales.clara, Edit.of(was, Details {
      ..was,
      name: "Clare",
    }))

    expect ann.send(renaming) fails e and e.code == "changed_elsewhere"
  })
}

test "the deceased has no status to set, even to what it is already" {
  play(() => {
    (ann, id) = ann_with_sample()
    call = marking(ann, id, 0, each(:living, :dead))
    expect ann.send(call) fails e and e.kind is :invalid
  })
}

test "a child can't be added under someone who has just been removed" {
  play(() => {
    (ann, id) = ann_with_sample()
    ann.send(removing_person(ann, id, hales.robert))
    expect ann.send(Server.interview.add_child(id, hales.david, "Ivy", :living)) fails e
      and e.message == "That person is no longer in the tree."
  })
}

test "changes from several devices at once lose no child, repeat none, and confirm none unseen" {
  play(() => {
    (ann, id) = ann_with_sample()
    (june, confirmation) = (hales.june, confirming(ann, id, hales.june))
    simulate(only: [], () => {
      _ = tasks.map_index(4, device => match device {
        0 => ann.post_call(Server.interview.add_child(id, june, "Ivy", :living))
        1 => ann.post_call(confirmation)
        else => ann.post_call(Server.interview.add_child(id, june, "Sam", :living))
      })

      people = ann.send(Server.estates.show(id)).report.people
      children =
        people.filter(person => person.parent_id == june).map(person => "{person.details.name}")
      expect children.sorted() == ["Clara Marsh", "Ivy", "Sam"]
      expect people.any(person => person.id == june and person.has_open_question)
    })
  })
}

test "a child is added once, even if the server crashes or its disk fails" {
  play(() => {
    (ann, id) = ann_with_sample()
    same_call = ann.with_header("idempotency-key", "adding-ivy")
    adding = Server.interview.add_child(id, hales.june, "Ivy", :living)
    _ = simulate(() => same_call.post_call(adding))
    _ = same_call.send(adding)
    expect ann.send(Server.estates.show(id)).report.people
        .count(person => person.details.name == "Ivy")
      == 1
  })
}

// ## Against the model

type Steps = List<Step> where it.size <= 16

test "every valid change is saved with one event, and a relative sees what the model does" (
  steps: Steps,
) {
  set_time_limit(5m)
  play(() => {
    ann = joined("ann")
    id = ann.send(Server.estates.open(EstateDetails { name: "Edith", value: 1_000.01 }))
    bo = admitted(ann, id, "bo")
    var expected = Model(), events = bo.send(Server.history.list(id, none)).events
    for step in steps {
      (change, before) = (expected.change_for(step), copy expected)
      expect is_accepted(ann, id, expected, change) == expected.allows(change)
      if expected.allows(change) { expected.apply(change) }
      expected.expect_report(bo.send(Server.estates.show(id)).report, 100_001)

      added = Int(expected != before)
      latest = bo.send(Server.history.list(id, none)).events
      expect latest[added..] == events and latest[0].revision == latest.size
      events = latest
    }

    kill()
    start([])
    expected.expect_report(bo.send(Server.estates.show(id)).report, 100_001)
    expect bo.send(Server.history.list(id, none)).events == events
  })
}
