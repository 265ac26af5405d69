// These call the server directly, as anyone could.
import calls { Edit }
import server/scenarios { TestClient, anonymous }
import ./estates
import ./family { Details }
import ./helpers/hales { ann_with_sample }
import ./helpers/tree { marking, removing_person, reopening, seen_now }
import ./helpers/users { admitted, admitting, joined, removing_relative }
import ./interview
import ./invitations
import ./main { play }
import ./tips

with scenarios

test "a relative sees just the estate that they're admitted to, however their address is written" {
  play(() => {
    (ann, id) = ann_with_sample()
    other_id = ann.send(Server.estates.open_sample())
    bo = joined("Bo")
    ann.send(admitting(id, "bO"))
    bo.send(Server.invitations.accept(id))
    expect bo.send(Server.estates.show(id)).report == ann.send(Server.estates.show(id)).report
    expect bo.send(Server.estates.list()).map(estate => Text(estate.id)) == [id]
    expect bo.send(Server.estates.show(other_id)) fails e and e.kind is :not_found
  })
}

test "the server refuses everything that's the executor's to a relative, a stranger and a visitor" {
  play(() => {
    (ann, id) = ann_with_sample()
    ann.send(admitting(id, "cy"))  // Cy doesn't accept, and so is still a stranger.
    callers = [
      (admitted(ann, id, "bo"), 403),
      (joined("cy"), 404),
      (joined("mal"), 404),
      (anonymous(), 401),
    ]
    before = ann.send(Server.estates.show(id))
    living = Details { name: "Anna Hale", status: :living }
    for (caller, status) in callers {
      replies = [
        caller.post_call(Server.interview.add_child(id, 0, "Mal", :living)),
        caller.post_call(reopening(ann, id, 0)),
        caller.post_call(marking(ann, id, hales.anna, :dead)),
        caller.post_call(Server.interview.update_person(id, hales.anna, Edit.of(living, living))),
        caller.post_call(removing_person(ann, id, hales.anna)),
        caller.post_call(Server.estates.update(id, Edit.of(before.details, before.details))),
        caller.post_call(Server.estates.delete(id, seen_now(ann, id))),
        caller.post_call(Server.relatives.list(id)),
        caller.post_call(admitting(id, "mal")),
        caller.post_call(removing_relative(ann, id, "bo")),
      ]
      expect replies.all(reply => reply.status() == status)
    }

    expect ann.send(Server.estates.show(id)) == before
  })
}

test "a relative reads nothing once they're removed, they leave or the estate is deleted" {
  play(() => {
    (ann, id) = ann_with_sample()
    bo = admitted(ann, id, "bo")
    match each("removed", "left", "deleted") {
      "removed" => ann.send(removing_relative(ann, id, "bo"))
      "left" => bo.send(Server.relatives.leave(id))
      else => ann.send(Server.estates.delete(id, seen_now(ann, id)))
    }

    expect bo.send(Server.estates.show(id)) fails e and e.kind is :not_found
    expect bo.send(Server.estates.list()).is_empty()
  })
}

test "a stranger can't put an estate in someone's list, or be sent their tips" {
  play(() => {
    (mal, bo) = (joined("mal"), joined("bo"))
    forged = mal.send(Server.estates.open_sample())
    mal.send(admitting(forged, "bo"))
    expect bo.send(Server.estates.list()).is_empty()
    expect bo.send(Server.tips.send(forged, 0, "There was a fifth child.")) fails e
      and e.kind is :not_found
  })
}

test "an address can be used to join exactly when an executor can admit it" {
  play(() => {
    (ann, id) = ann_with_sample()
    for (address, status) in [
      ("O'Neil+estate@Example.com", 200),
      ("bo@xn--bcher-kva.example", 200),
      ("zoë@example.com", 400),
      ("bo@bücher.example", 400),
      ("bo@localhost", 400),
    ] {
      admission = "\{\"id\": \"{id}\", \"name\": \"Bo\", \"address\": \"{address}\"}"
      joining = "\{\"name\": \"Bo\", \"email\": \"{address}\", \"password\": \"a-password\"}"
      expect ann.post("/_calls/relatives/admit", admission).status() == status
      expect anonymous().post("/_calls/account/join", joining).status() == status
    }
  })
}

test "an address is admitted once, and the executor's own isn't" {
  play(() => {
    (ann, id) = ann_with_sample()
    ann.send(admitting(id, "bo"))
    expect ann.send(admitting(id, "BO")) fails e and e.message.contains("already admitted")
    expect ann.send(admitting(id, "ann")) fails e and e.message == "That's your own address."
    expect ann.send(Server.relatives.leave(id)) fails e and e.message.contains("can't leave")
  })
}

test "an estate has up to 500 relatives, whatever her other estates have" {
  set_time_limit(120s)
  play(() => {
    (ann, id) = ann_with_sample()
    for number in 0..500 { ann.send(admitting(id, "kin{number}")) }
    expect ann.send(admitting(id, "bo")) fails e and e.message.contains("up to 500 relatives")
    ann.send(admitting(ann.send(Server.estates.open_sample()), "bo"))
  })
}
