// These tests break each rule in `State.rules` on purpose. The mutations never do, so nothing else
// would notice if a rule were weakened or removed.
import ./ledger { Amount }

fn estate_of(executor_id: Str, revision: Int, name: Name = "Edith") -> Private<Estate> {
  Private(executor_id, Estate { family: Family(name), revision })
}

fn record(edit db: State, id: Str, revision: Int, text: Str) {
  db.history.put((id, revision), Private("ann", Event { at: Moment.epoch(), text }))
}

fn save(edit db: State, id: Str, executor_id: Str) {
  revision = db.history.count_under(id) + 1
  db.estates.put(id, estate_of(executor_id, revision, "Edith {revision}"))
  record(edit db, id, revision, "Saved.")
}

fn tip_by(author_id: Str, text: TipText) -> Private<Tip> {
  Private(author_id, Tip { about: "Edith", text, at: Moment.epoch() })
}

fn payment(amount: Amount, reference: Reference = "", is_void: Bool = false) -> Private<Recorded> {
  date = time.date(Moment.epoch())
  entry = LedgerEntry { person_id: 1, kind: :payment, amount, currency: :usd, date, is_void }
  Private("ann", Recorded { entry, reference })
}

fn join(edit db: State, id: Str) {
  db.accounts.put(id, Account { name: "Someone", email: "{id}@x" })
}

fn admit(edit db: State, address: Str, is_accepted: Bool = false) {
  db.admissions.put(("1", address), Admission { name: "Someone", at: Moment.epoch(), is_accepted })
}

fn block(edit db: State, user_id: Str) { db.blocks.put((user_id, "di@x"), Block { name: "Di" }) }

fn count(edit db: State, user_id: Str, changes: Int) {
  db.tallies.put(user_id, Tally { day: time.date(Moment.epoch()), changes })
}

// Returns whether the rules let `user_id` make this edit, when Ann is the executor of estate 1
// and has admitted Bo and Eve to it, but not Cy. Only Bo has accepted, and he has sent a tip and
// blocked Cy. Its entries are for $5 and a void $6. The edit is the user's tenth of the day.
fn is_allowed(user_id: Str, make_edit: fn(edit State)) -> Bool {
  var before = State {}
  save(edit before, "1", "ann")
  for id in ["ann", "bo", "cy", "eve"] { join(edit before, id) }
  before.estates.insert("bare", estate_of("ann", 0))  // This has no other rows to remove with it.
  admit(edit before, "bo@x", is_accepted: true)
  admit(edit before, "eve@x")
  before.tips.insert(("1", "a"), tip_by("bo", "Ask Tom."))
  before.blocks.insert(("bo", "cy@x"), Block { name: "Cy" })
  before.entries.insert(("1", 0), payment(5.00))
  before.entries.insert(("1", 1), payment(6.00, is_void: true))
  before.removed_names.insert(("1", 1), Private("ann", "Tom"))
  count(edit before, user_id, 9)
  var after = copy before, tx = saved_state.fake_tx(user_id, Moment.epoch())
  count(edit after, user_id, 10)
  make_edit(edit after)
  saved_state.run_rules(before, after, edit tx)
  tx.broken_rule is none
}

test "an account is made by its owner, and never changes" {
  expect is_allowed("di", db => join(edit db, "di"))
  expect not is_allowed("bo", db => join(edit db, "di"))
  expect not is_allowed("cy", db => db.accounts.put("cy", Account { name: "Cy", email: "bo@x" }))
}

test "only its executor can change an estate" {
  user_id = each("ann", "bo", "")
  is_executor = user_id == "ann"
  expect is_allowed(user_id, db => save(edit db, "1", "ann")) == is_executor
  expect is_allowed(user_id, db => save(edit db, "2", "ann")) == is_executor
  expect is_allowed(user_id, db => db.estates.remove("bare")) == is_executor
  expect not is_allowed(user_id, db => save(edit db, "1", "bo"))
}

test "only the executor admits or removes a relative, though one may leave" {
  user_id = each("ann", "bo", "cy", "")
  expect is_allowed(user_id, db => admit(edit db, "cy@x")) == (user_id == "ann")
  expect is_allowed(user_id, db => db.admissions.remove(("1", "bo@x"))) == (user_id is "ann" | "bo")
}

test "only someone who is invited can accept, and that changes nothing else" {
  (user_id, address) = (each("ann", "bo", "cy", "eve", ""), each("cy@x", "eve@x"))
  expect is_allowed(user_id, db => admit(edit db, address, is_accepted: true))
    == (user_id == "eve" and address == "eve@x")
  renamed = Admission { name: "Bo", at: Moment.epoch(), is_accepted: true }
  expect not is_allowed(user_id, db => db.admissions.put(("1", address), renamed))
}

test "nobody blocks or unblocks for anyone else" {
  user_id = each("ann", "bo", "cy", "")
  expect is_allowed(user_id, db => block(edit db, "bo")) == (user_id == "bo")
  expect is_allowed(user_id, db => db.blocks.remove(("bo", "cy@x"))) == (user_id == "bo")
}

test "every change to an estate is in its history, which is never rewritten" {
  expect not is_allowed("ann", db => db.estates.put("1", estate_of("ann", 1, "Edie")))
  expect not is_allowed("ann", db => record(edit db, "1", 1, "Nothing happened."))
  expect not is_allowed("ann", db => db.history.remove(("1", 1)))
  expect not is_allowed("bo", db => record(edit db, "1", 2, "Forged."))
}

test "a change makes the next revision, and adds that revision's event and no other" {
  (revision, event) = (each(0..=3), each(0, 2, 3))
  is_saved = is_allowed("ann", db => {
    db.estates.put("1", estate_of("ann", revision, "Edie"))
    record(edit db, "1", event, "Renamed.")
  })

  expect is_saved == (revision == 2 and event == 2)
  expect not is_allowed("ann", db => record(edit db, "1", event, "This never happened."))
  expect not is_allowed("ann", db => {
    save(edit db, "1", "ann")
    record(edit db, "1", 3, "This hasn't happened yet.")
  })
}

test "each revision changes something" {
  name: Name = each("Edith 1", "Edie")
  is_saved = is_allowed("ann", db => {
    db.estates.put("1", estate_of("ann", 2, name))
    record(edit db, "1", 2, "Renamed.")
  })

  expect is_saved == (name == "Edie")
}

// Makes this edit in a revision of estate 1 that changes nothing else.
fn is_allowed_as_revision(user_id: Str, make_edit: fn(edit State)) -> Bool {
  is_allowed(user_id, db => {
    db.estates.put("1", estate_of("ann", 2, "Edith 1"))
    record(edit db, "1", 2, "Paid.")
    make_edit(edit db)
  })
}

test "only the executor records or voids an entry, and that makes a revision of its estate" {
  (user_id, position) = (each("ann", "bo", ""), each(0, 2))
  entry = payment(5.00, is_void: position == 0)
  expect is_allowed_as_revision(user_id, db => db.entries.put(("1", position), entry))
    == (user_id == "ann")
  expect not is_allowed(user_id, db => db.entries.put(("1", position), entry))
  expect not is_allowed(user_id, db => db.entries.put(("missing", position), entry))
  expect not is_allowed_as_revision(user_id, db => db.entries.put(("bare", position), entry))
}

test "an entry is never edited, removed or brought back, and voiding it again is no revision" {
  (position, entry) = each(
    (0, payment(4.00)),
    (0, payment(4.00, is_void: true)),
    (0, payment(5.00, "cheque 1", is_void: true)),
    (1, payment(6.00)),
    (1, payment(6.00, is_void: true)),
  )

  expect not is_allowed_as_revision("ann", db => db.entries.put(("1", position), entry))
  expect not is_allowed_as_revision("ann", db => db.entries.remove(("1", position)))
}

test "a removed person's name is saved only in a revision, and stays" {
  (user_id, name) = (each("ann", "bo"), Private<Name>("ann", "Sue"))
  expect is_allowed(user_id, db => {
    save(edit db, "1", "ann")
    db.removed_names.put(("1", 2), name)
  }) == (user_id == "ann")

  expect not is_allowed(user_id, db => db.removed_names.put(("1", 2), name))
  expect not is_allowed(user_id, db => {
    save(edit db, "1", "ann")
    db.removed_names.remove(("1", 1))
  })
}

test "a tree isn't saved if an id repeats or could be given again, or if nobody has died" {
  var tree = Family("Edith")
  tom = tree.add_child(family.deceased_id, family.Details { name: "Tom", status: :dead })
  _ = tree.add_child(tom, family.Details { name: "Una", status: :living })
  (id, status) = (each(0..=3), each(family.Status.dead, :living))
  (tree.deceased.children[0].children[0].id, tree.deceased.details.status) = (id, status)
  is_saved = is_allowed("ann", db => {
    db.estates.put("1", Private("ann", Estate { family: tree, revision: 2 }))
    record(edit db, "1", 2, "Saved.")
  })

  expect is_saved == (id == 2 and status == :dead)
}

test "nobody can forge or edit a tip, or remove another relative's" {
  (user_id, bos) = (each("ann", "bo", "cy"), tip_by("bo", "Ask Sue."))
  expect is_allowed(user_id, db => db.tips.put(("1", "b"), bos)) == (user_id == "bo")
  expect not is_allowed(user_id, db => db.tips.put(("1", "b"), tip_by("cy", "Hello.")))
  expect not is_allowed("eve", db => db.tips.put(("1", "b"), tip_by("eve", "Hello.")))
  expect not is_allowed(user_id, db => db.tips.put(("1", "a"), bos))
  expect is_allowed(user_id, db => db.tips.remove(("1", "a"))) == (user_id != "cy")
}

test "a deleted estate leaves no rows behind" {
  forgotten = each("nothing", "admission", "invitation", "event", "tip", "entry", "name")
  is_deleted = is_allowed("ann", db => {
    db.estates.remove("1")
    if forgotten != "admission" { db.admissions.remove(("1", "bo@x")) }
    if forgotten != "invitation" { db.admissions.remove(("1", "eve@x")) }
    if forgotten != "event" { db.history.remove(("1", 1)) }
    if forgotten != "tip" { db.tips.remove(("1", "a")) }
    if forgotten != "entry" { _ = db.entries.remove_range(:under("1")) }
    if forgotten != "name" { db.removed_names.remove(("1", 1)) }
  })

  expect is_deleted == (forgotten == "nothing")
}

test "whatever a user adds counts toward their daily limit" {
  (added, changes) =
    (each("event", "admission", "acceptance", "block", "tip"), each(0, 9, 10, 5_000, 5_001))
  user_id = if added == "acceptance" { "eve" } else { "ann" }
  is_saved = is_allowed(user_id, db => {
    match added {
      "event" => save(edit db, "1", "ann")
      "admission" => admit(edit db, "cy@x")
      "acceptance" => admit(edit db, "eve@x", is_accepted: true)
      "block" => block(edit db, "ann")
      else => db.tips.put(("1", "b"), tip_by("ann", "Ask Sue."))
    }

    count(edit db, user_id, changes)
  })

  expect is_saved == (changes is 10 | 5_000)
  expect not is_allowed("bo", db => count(edit db, "ann", changes))
}
