// These call the server directly, as anyone could.
import calls { ExportCall }
import server/scenarios { TestClient, stored_rows }
import ./books { entries_in, rows_in, totals_in }
import ./estates { ann_with_sample, id_of, seen_now }
import ./family { Status }
import ./history
import ./interview
import ./main { play }

with scenarios

pub fn day(written: Str = "2026-12-01") -> time.Date {
  time.Date.parse(written) else panic("not a date")
}

pub fn paying(
  executor: TestClient,
  id: Str,
  name: Str,
  amount: Amount,
  reference: Reference = "",
) -> ExportCall<()> {
  Server.payments.pay(id, seen_now(executor, id), id_of(name), amount, day(), reference)
}

fn refusal(caller: TestClient, call: ExportCall<()>) -> Text {
  caller.send(call) catch e { return e.message }
  "It succeeded."
}

fn events_in(reader: TestClient, id: Str) -> List<Text> {
  reader.send(Server.history.list(id, none)).events.map(it => copy it.text)
}

test "a payment lowers what's owed and in hand, changes no share, and is in the history" {
  play(() => {
    (ann, id) = ann_with_sample()
    before = ann.send(Server.estates.show(id))
    ann.send(paying(ann, id, "Margaret Okafor", 100_000.00))
    expect rows_in(ann, id) == [
      "Margaret Okafor (inherits): due 162000.00, paid 100000.00, owed 62000.00",
      "Anna Hale (inherits): due 54000.00, paid 0.00, owed 54000.00",
      "Lily Hale (inherits): due 27000.00, paid 0.00, owed 27000.00",
      "Noah Hale (inherits): due 27000.00, paid 0.00, owed 27000.00",
    ]
    expect totals_in(ann, id)
      == "due 270000.00, paid 100000.00, owed 170000.00, held 216000.00, in hand 386000.00"
    expect events_in(ann, id)
      == ["Paid Margaret Okafor $100,000.00.", "Opened the estate of Edith Hale."]
    expect ann.send(Server.estates.show(id)).report == before.report
  })
}

test "each bad payment is refused for its own reason, and all that's owed can then be paid" {
  play(() => {
    (ann, id) = ann_with_sample()
    (margaret, stale) = (id_of("Margaret Okafor"), paying(ann, id, "Margaret Okafor", 1.00))
    ann.send(paying(ann, id, "Margaret Okafor", 100_000.00))
    expect refusal(ann, paying(ann, id, "Margaret Okafor", 62_000.01))
      == "That's more than Margaret Okafor is owed. The most that can be paid is $62,000.00."
    expect refusal(ann, stale).contains("has changed since you saw it")
    for date in ["2027-03-02", "2027-03-08"] {
      early = Server.payments.pay(id, seen_now(ann, id), margaret, 1.00, day(written: date), "")
      expect refusal(ann, early) == "The date can't be in the future."
    }

    for name in ["Peter Hale", "Clara Marsh", "Robert Hale", "Edith Hale"] {
      expect refusal(ann, paying(ann, id, name, 0.01))
        == "That's more than {name} is owed. The most that can be paid is $0.00."
    }

    today = day(written: "2027-03-01")
    ann.send(Server.payments.pay(id, seen_now(ann, id), margaret, 62_000.00, today, ""))
    expect entries_in(ann, id)
      == ["payment: Margaret Okafor 62000.00 usd", "payment: Margaret Okafor 100000.00 usd"]
  })
}

test "an amount is whole cents above zero, and a reference is up to 100 characters" {
  play(() => {
    (ann, id) = ann_with_sample()
    for (amount, length, status) in [
      ("0.00", 0, 400),
      ("-1.00", 0, 400),
      ("1.005", 0, 400),
      ("92233720368547758.07", 0, 400),
      ("0.01", 101, 400),
      ("0.01", 100, 200),
    ] {
      who: Text = "\"id\": \"{id}\", \"seen\": 1, \"person_id\": 1, \"date\": \"2026-12-01\""
      body: Text = "\{{who}, \"amount\": \"{amount}\", \"reference\": \"{"é".repeat(length)}\"}"
      expect ann.post("/_calls/payments/pay", body).status() == status
    }
  })
}

test "the row of someone who was paid and no longer inherits says why" {
  (corrected, status, reason) = each(
    ("Lily Hale", Status.dead, "dead"),
    ("Lily Hale", Status.unknown, "unknown"),
    ("Robert Hale", Status.living, "set_aside"),
    ("David Hale", Status.unknown, "set_aside"),
  )

  play(() => {
    (ann, id) = ann_with_sample()
    ann.send(paying(ann, id, "Lily Hale", 5.00))
    ann.send(Server.interview.set_status(id, seen_now(ann, id), id_of(corrected), status))
    expect rows_in(ann, id).last() == "Lily Hale ({reason}): due 0.00, paid 5.00, overpaid 5.00"
  })
}

test "someone who is set aside and then removed keeps their name, until the estate is deleted" {
  play(() => {
    ((ann, id), david) = (ann_with_sample(), id_of("David Hale"))
    for name in ["Lily Hale", "Anna Hale"] { ann.send(paying(ann, id, name, 5.00)) }
    ann.send(Server.interview.set_status(id, seen_now(ann, id), david, :living))
    ann.send(Server.interview.remove_person(id, seen_now(ann, id), david))
    expect rows_in(ann, id)[1..] == [
      "Lily Hale (removed): due 0.00, paid 5.00, overpaid 5.00",
      "Anna Hale (waiting): due 0.00, paid 5.00, overpaid 5.00",
    ]
    expect stored_rows("entries").size == 2 and stored_rows("removed_names").size == 1
    ann.send(Server.estates.delete(id, seen_now(ann, id)))
    expect stored_rows("entries").is_empty() and stored_rows("removed_names").is_empty()
  })
}
