// Users who join, and relatives whom an executor admits.
import calls { ExportCall, Seen }
import email { Email }
import server/scenarios {
  Checkpoint, Reply, TestClient, anonymous, as_user, becomes_true, checkpoint, last_as_reply,
}
import ../account
import ../estates
import ../family { Name }
import ../history
import ../invitations
import ../relatives
import ../tips

// `Server.FILE.NAME(…)` makes the call that the page would. A client's `send` sends it and returns
// the result, or fails as it would on the page. `post_call` returns the whole reply.
pub fn joined(name: Str, known_as: Str? = none) -> TestClient {
  since = checkpoint()
  _ = post_join(name, none)
  as_user(name).with_login(post_join(name, mailed_code(name, since), known_as: known_as))
}

pub fn post_join(name: Str, code: Text?, known_as: Str? = none) -> Reply {
  address = Email.read("{name}@example.com") else panic("not an address")
  anonymous().post_call(Server.account.join(known_as else name, address, "a-password", code))
}

// Returns the code in the newest mail to them, which starts with that or with a link that ends in
// it.
pub fn mailed_code(name: Str, since: Checkpoint) -> Text {
  to_them: Text = "MAIL {name.lower_ascii()}@example.com"
  expect becomes_true(20s, () => not since.outgoing_calls(to_them).is_empty())
  line = copy last_as_reply(since.outgoing_calls(to_them)).body.lines()[0]
  Text(line.cut('#').1 else line)
}

// ## Relatives

// Admits someone's address, and then has them join and accept.
pub fn admitted(executor: TestClient, id: Str, name: Name) -> TestClient {
  executor.send(admitting(id, name))
  relative = joined(name)
  relative.send(Server.invitations.accept(id))
  relative
}

pub fn admitting(id: Str, name: Name) -> ExportCall<()> {
  Server.relatives.admit(id, name, Email.read("{name}@example.com") else panic("not an address"))
}

pub fn removing_relative(executor: TestClient, id: Str, name: Str) -> ExportCall<()> {
  relatives = executor.send(Server.relatives.list(id))
  relative = relatives.first_where(it => Str(it.name) == name) else panic("not admitted")
  Server.relatives.remove(id, Seen.of(relative))
}

// Returns the executor's list, as in "bo invited".
pub fn relatives_of(executor: TestClient, id: Str) -> List<Text> {
  relatives = executor.send(Server.relatives.list(id))
  relatives.map(it => "{it.name} {if it.has_accepted { "accepted" } else { "invited" }}")
}

pub fn is_shut_out(user: TestClient, id: Str) -> Bool {
  replies = [
    user.post_call(Server.estates.show(id)),
    user.post_call(Server.history.list(id, none)),
    user.post_call(Server.tips.list(id)),
    user.post_call(Server.tips.send(id, 0, "Hello")),
  ]

  replies.all(reply => reply.status() == 404)
    and user.send(Server.estates.list()).all(estate => estate.id != id)
}

pub fn invited_to(user: TestClient) -> List<Text> {
  user.send(Server.invitations.list()).newest.map(it => Text(it.id))
}

// Whether each call about an invitation gets just the reply that a made-up estate would.
pub fn looks_missing(user: TestClient, id: Str) -> Bool {
  replies_about(user, id) == replies_about(user, "0".repeat(id.size))
}

fn replies_about(user: TestClient, id: Str) -> List<Text> {
  replies = [
    user.post_call(Server.estates.show(id)),
    user.post_call(Server.invitations.find(id)),
    user.post_call(Server.invitations.accept(id)),
    user.post_call(Server.invitations.decline(id)),
    user.post_call(Server.invitations.block(id)),
  ]

  replies.map(reply => "{reply.status()} {reply.body}")
}
