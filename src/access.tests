import calls { Edit }
import email { Email }
import server/access_test { Customer }
import server/scenarios { TestClient, anonymous, checkpoint }
import server/two_worlds
import ./account
import ./books
import ./estates { EstateDetails }
import ./family { Details, Status }
import ./helpers/entries { paying, paying_round, repaying, voiding }
import ./helpers/hales { ann_with_sample }
import ./helpers/tree { confirming, marking, removing_person, rename, seen_now }
import ./helpers/users { admitted, admitting, joined, mailed_code, removing_relative }
import ./history
import ./interview
import ./invitations
import ./main { play }
import ./payments
import ./relatives
import ./reset
import ./tips

with scenarios

// This finds each export by itself, and fails if one lets a user see or change what's another's.
test "each route keeps users apart" {
  set_time_limit(5m)
  access_test.run(play, set_up_user, [:shared("/_calls/account/join"), :shared("/_calls/reset/*")])
}

// This is called for each of two executors, on one server. It shows the test a call of each kind
// that works.
fn set_up_user(name: Str) -> Customer {
  (executor, signed_out, pest) = (joined(name), joined("old-{name}"), joined("pest-{name}"))
  expect signed_out.post("/_calls/sign_out", "").status() == 204
  id = executor.send(Server.estates.open(EstateDetails { name: "Mother of {name}" }))
  leaver = admitted(executor, id, "left-{name}")
  edit_tree(executor, id, name)
  keep_books(executor, name)

  spare_id = executor.send(Server.estates.open(EstateDetails { name: "Uncle of {name}" }))
  relative = admitted(executor, id, "kin-{name}")
  for text in ["Ask {name}", "Ask {name} again"] { relative.send(Server.tips.send(id, 0, text)) }
  executor.send(Server.tips.remove(id, executor.send(Server.tips.list(id))[0].id))
  executor.send(admitting(spare_id, "kin-{name}"))
  relative.send(Server.invitations.decline(spare_id))
  executor.send(admitting(spare_id, "kin-{name}"))
  relative.send(Server.invitations.accept(spare_id))
  relative.send(Server.relatives.leave(spare_id))
  executor.send(Server.estates.delete(spare_id, seen_now(executor, spare_id)))
  waiting_id = relative.send(Server.estates.open(EstateDetails { name: "Aunt of {name}" }))
  relative.send(admitting(waiting_id, "{name}"))
  _ = executor.send(Server.invitations.find(waiting_id))
  executor.send(Server.invitations.block(waiting_id))
  executor.send(Server.invitations.unblock("kin-{name}@example.com"))
  unwanted_id = pest.send(Server.estates.open_sample())
  pest.send(admitting(unwanted_id, "{name}"))
  executor.send(Server.invitations.block(unwanted_id))
  pest.send(Server.account.change_password("a-password", "another-password"))
  Customer {
    people: [copy executor, relative],
    refused: [(signed_out, "/_calls/account/my_name")],
    leavers: [(leaver, executor.new_call(removing_relative(executor, id, "left-{name}")))],
  }
}

fn edit_tree(executor: TestClient, id: Str, name: Str) {
  was = Details { name: "Brother of {name}", status: :unknown }
  brother = executor.send(Server.interview.add_child(id, 0, was.name, was.status))
  sister = executor.send(Server.interview.add_child(id, 0, "Sister of {name}", :living))
  noting = Edit.of(was, Details { ..was, status: :dead, note: "Ask {name}" })
  for change in [Edit.of(was, was), noting] {
    _ = executor.send(Server.interview.update_person(id, brother, change))
  }

  for status in Status.all { executor.send(marking(executor, id, sister, status)) }

  executor.send(removing_person(executor, id, sister))
  executor.send(confirming(executor, id, 0))
}

fn keep_books(executor: TestClient, name: Str) {
  id = executor.send(Server.estates.open_sample())
  rename(executor, id, hales.anna, "Niece of {name}")
  executor.send(paying(executor, id, hales.anna, 5.00, reference: "Cheque from {name}"))
  executor.send(repaying(executor, id, hales.anna, 2.00))
  executor.send(voiding(executor, id, 1))
  _ = executor.send(Server.payments.preview_round(id, 50))
  executor.send(paying_round(executor, id, 10))
  _ = executor.send(Server.books.account(id))
  _ = executor.send(Server.books.entries(id, false))
  _ = executor.send(Server.books.entries(id, false, "cheque"))
}

test "each query answers for the estate that was asked for, when a user can read several" {
  play(() => {
    (ann, bo, names) = (joined("ann"), joined("bo"), ["edith", "otto", "rosa"])
    ids = names.map(name => ann.send(Server.estates.open(EstateDetails { name: "{name}" })))
    for i, id in ids {
      for relative in ["bo", names[i]] { ann.send(admitting(id, "{relative}")) }
      bo.send(Server.invitations.accept(id))
      bo.send(Server.tips.send(id, 0, "About {names[i]}"))
    }

    for i, id in ids {
      name = names[i]
      expect ann.send(Server.relatives.list(id)).map(it => "{it.name}") == ["bo", name]
      for reader in [copy ann, copy bo] {
        shown = reader.send(Server.estates.show(id))
        expect shown.report.people.map(it => "{it.details.name}") == [name] and shown.tip_count == 1
        expect reader.send(Server.tips.list(id)).map(it => "{it.text}") == ["About {name}"]
        events = reader.send(Server.history.list(id, none)).events
        expect events.map(it => "{it.text}") == ["Opened the estate of {name}."]
      }
    }
  })
}

// These play a scene twice, changing only a secret, and fail if any route then sends an outsider
// something different.
test "a stranger or a removed relative can tell nothing about a tree" {
  set_time_limit(5m)
  two_worlds.run(play, worlds => {
    (ann, id) = ann_with_sample()
    bo = admitted(ann, id, "bo")
    ann.send(removing_relative(ann, id, "bo"))
    outsiders = [bo, joined("mal"), anonymous()]
    _ = worlds.secretly_either(
      owner: ann,
      outsiders: outsiders,
      () => ann.post_call(Server.interview.add_child(id, 0, "Ivy", :living)),
      () => ann.post_call(Server.interview.add_child(id, 2, "Sam", :dead)),
    )
    for i, outsider in outsiders {
      try_editing(outsider, id)
      try_resetting(outsider, "spare{i}")
    }
  })
}

test "someone who is invited can tell nothing about a tree, except by accepting" {
  set_time_limit(5m)
  two_worlds.run(
    play,
    worlds => {
      ((ann, id), bo) = (ann_with_sample(), joined("bo"))
      ann.send(admitting(id, "bo"))
      _ = worlds.secretly_either(
        owner: ann,
        outsiders: [bo],
        () => ann.post_call(Server.interview.add_child(id, 0, "Ivy", :living)),
        () => ann.post_call(Server.interview.add_child(id, 2, "Sam", :dead)),
      )
      try_editing(bo, id)
      try_resetting(bo, "spare")
    },
    except: ["POST /_calls/invitations/accept"],
  )
}

test "a relative can't tell who else is admitted" {
  set_time_limit(5m)
  two_worlds.run(play, worlds => {
    (ann, id) = ann_with_sample()
    bo = admitted(ann, id, "bo")
    _ = worlds.secretly_either(
      owner: ann,
      outsiders: [bo],
      () => ann.post_call(admitting(id, "cy")),
      () => ann.post_call(admitting(id, "di")),
    )
    try_editing(bo, id)
    try_resetting(bo, "spare")
  })
}

test "a relative can't tell that another has sent a tip" {
  set_time_limit(5m)
  two_worlds.run(play, worlds => {
    (ann, id) = ann_with_sample()
    (bo, cy) = (admitted(ann, id, "bo"), admitted(ann, id, "cy"))
    _ = worlds.secretly(
      owner: bo,
      outsiders: [cy],
      () => bo.post_call(Server.tips.send(id, 0, "Cy is adopted.")),
    )
    try_editing(cy, id)
    try_resetting(cy, "spare")
  })
}

test "a relative can tell nothing of a reference" {
  set_time_limit(5m)
  two_worlds.run(play, worlds => {
    (ann, id) = ann_with_sample()
    bo = admitted(ann, id, "bo")
    with_one = paying(ann, id, hales.anna, 5.00, reference: "cheque 4417")
    with_none = paying(ann, id, hales.anna, 5.00)
    _ = worlds.secretly_either(
      owner: ann,
      outsiders: [bo],
      () => ann.post_call(with_one),
      () => ann.post_call(with_none),
    )
    for guess in ["cheque 4417", "4", "anna"] {
      _ = bo.post_call(Server.books.entries(id, false, "{guess}"))
    }

    try_editing(bo, id)
    try_resetting(bo, "spare")
  })
}

test "an executor can't tell whether an address that she admits has an account" {
  set_time_limit(5m)

  // two_worlds would give her Bo's mailed code and password, so the scene tries these routes.
  except: [Str] = ["POST /_calls/account/join", "POST /_calls/account/sign_in"]
  two_worlds.run(play, worlds => {
    ((ann, id), di) = (ann_with_sample(), joined("di"))
    ann.send(admitting(id, "bo"))
    _ = worlds.secretly(owner: di, outsiders: [ann], () => {
      bo = joined("bo")
      bo.send(admitting(bo.send(Server.estates.open_sample()), "di"))
      bo.post_call(Server.account.change_password("a-password", "only-bo-knows"))
    })

    try_asking_about_bo(ann, id)
  }, except: except)
}

test "an executor can't tell that she has been blocked" {
  set_time_limit(5m)
  two_worlds.run(play, worlds => {
    ((ann, id), bo) = (ann_with_sample(), joined("bo"))
    ann.send(admitting(id, "bo"))
    _ = worlds.secretly(
      owner: bo,
      outsiders: [ann],
      () => bo.post_call(Server.invitations.block(id)),
    )
    try_asking_about_bo(ann, id)
  })
}

fn try_asking_about_bo(executor: TestClient, id: Str) {
  _ = executor.post_call(admitting(id, "bo"))
  _ = executor.post_call(removing_relative(executor, id, "bo"))
  _ = executor.post_call(admitting(id, "bo"))
  _ = executor.post_call(Server.invitations.unblock("bo@example.com"))
  _ = executor.post_call(Server.account.sign_in("bo@example.com", "a-wrong-one"))
  _ = executor.post_call(Server.reset.send_link("bo@example.com"))
  address = Email.read("bo@example.com") else panic("not an address")
  for code in [none, some(Text("bcdf-bcdf-bcdf"))] {
    _ = executor.post_call(Server.account.join("Bo", address, "a-wrong-one", code))
  }

  // The rest shows two_worlds the calls that it can't make up.
  eve = joined("eve")
  other_id = eve.send(Server.estates.open_sample())
  eve.send(admitting(other_id, "ann"))
  executor.send(Server.invitations.accept(other_id))
  executor.send(Server.relatives.leave(other_id))
  edit_tree(executor, id, "Ann")
  keep_books(executor, "Ann")
  try_resetting(executor, "spare")
}

// two_worlds can't make up the arguments of these two calls.
fn try_editing(outsider: TestClient, id: Str) {
  was = Details { name: "Margaret Okafor", status: :living }
  _ = outsider.post_call(Server.interview.update_person(id, 1, Edit.of(was, was)))
}

// A reset signs its account out, so this uses a spare one.
fn try_resetting(outsider: TestClient, spare: Str) {
  (_, since) = (joined(spare), checkpoint())
  outsider.send(Server.reset.send_link("{spare}@example.com"))
  outsider.send(Server.reset.set_password(mailed_code(spare, since), "another-password"))
}
