// These call the server directly, as anyone could.
import server/scenarios { TestClient }
import ./account { joined }
import ./estates { ann_with_sample, seen_now }
import ./history
import ./main { play }
import ./relatives { admitted, admitting, relatives_of, removing }
import ./tips

with scenarios

pub fn is_shut_out(user: TestClient, id: Str) -> Bool {
  replies = [
    user.post_call(Server.estates.show(id)),
    user.post_call(Server.history.list(id, none)),
    user.post_call(Server.tips.list(id)),
    user.post_call(Server.tips.send(id, 0, "Hello")),
  ]

  replies.all(reply => reply.status() == 404)
    and user.send(Server.estates.list()).all(estate => estate.id != id)
}

pub fn invited_to(user: TestClient) -> List<Text> {
  user.send(Server.invitations.list()).newest.map(it => Text(it.id))
}

// Whether each call about an invitation gets just the reply that a made-up estate would.
pub fn looks_missing(user: TestClient, id: Str) -> Bool {
  replies_about(user, id) == replies_about(user, "0".repeat(id.size))
}

fn replies_about(user: TestClient, id: Str) -> List<Text> {
  replies = [
    user.post_call(Server.estates.show(id)),
    user.post_call(Server.invitations.find(id)),
    user.post_call(Server.invitations.accept(id)),
    user.post_call(Server.invitations.decline(id)),
    user.post_call(Server.invitations.block(id)),
  ]

  replies.map(reply => "{reply.status()} {reply.body}")
}

test "nobody can answer another's invitation, or tell that it's there" {
  play(() => {
    ((ann, id), bo, mal) = (ann_with_sample(), joined("bo"), joined("mal"))
    ann.send(admitting(id, "bo"))
    expect looks_missing(mal, id)
    expect ann.send(Server.invitations.accept(id)) fails e and e.kind is :not_found
    expect invited_to(bo) == [id] and relatives_of(ann, id) == ["bo invited"]
    ann.send(removing(ann, id, "bo"))
    expect looks_missing(bo, id) and looks_missing(mal, id)
  })
}

test "invitations are in the order that they were sent, and go with a deleted estate" {
  play(() => {
    (ann, bo) = (joined("ann"), joined("bo"))
    ids = List.filled_by(3, _ => ann.send(Server.estates.open_sample()))
    for i in [1, 2, 0] { ann.send(admitting(ids[i], "bo")) }
    expect invited_to(bo) == [ids[0], ids[2], ids[1]]
    ann.send(Server.estates.delete(ids[2], seen_now(ann, ids[2])))
    expect invited_to(bo) == [ids[0], ids[1]] and invited_to(ann).is_empty()
  })
}

test "someone who left or was removed has to accept again" {
  play(() => {
    (ann, id) = ann_with_sample()
    bo = admitted(ann, id, "bo")
    match each("left", "removed") {
      "left" => bo.send(Server.relatives.leave(id))
      else => ann.send(removing(ann, id, "bo"))
    }

    expect bo.send(Server.invitations.accept(id)) fails e and e.kind is :not_found
    ann.send(admitting(id, "bo"))
    expect invited_to(bo) == [id] and is_shut_out(bo, id)
    expect relatives_of(ann, id) == ["bo invited"]
    bo.send(Server.invitations.accept(id))
    expect bo.send(Server.estates.show(id)) succeeds
  })
}
