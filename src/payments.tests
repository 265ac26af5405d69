// These call the server directly, as anyone could.
import calls { Edit, ExportCall }
import json
import tasks
import server/scenarios { Reply, TestClient, stored_rows, wait }
import ./books
import ./estates { EstateDetails }
import ./family { Status }
import ./helpers/entries {
  day, entries_in, paying, paying_round, repaying, rows_in, statement_in, totals_in, voiding,
}
import ./helpers/hales { ann_with_sample }
import ./helpers/tree {
  add_heir, confirming, events_in, marking, removing_person, rename, seen_now, set_value,
}
import ./helpers/users { admitted, admitting, joined }
import ./interview
import ./main { play }
import ./state { Currency }

with scenarios

fn refusal(caller: TestClient, call: ExportCall<()>) -> Text {
  caller.send(call) catch e { return e.message }
  "It succeeded."
}

test "a payment lowers what's owed and in hand, changes no share, and is in the history" {
  play(() => {
    (ann, id) = ann_with_sample()
    before = ann.send(Server.estates.show(id))
    ann.send(paying(ann, id, hales.margaret, 100_000.00))
    expect rows_in(ann, id) == [
      "Margaret Okafor (inherits): due 162000.00, paid 100000.00, owed 62000.00",
      "Anna Hale (inherits): due 54000.00, paid 0.00, owed 54000.00",
      "Lily Hale (inherits): due 27000.00, paid 0.00, owed 27000.00",
      "Noah Hale (inherits): due 27000.00, paid 0.00, owed 27000.00",
    ]
    expect totals_in(ann, id)
      == "due 270000.00, paid 100000.00, owed 170000.00, held 216000.00, in hand 386000.00"
    expect events_in(ann, id) == [
      "Recorded a payment of $100,000.00 to Margaret Okafor.",
      "Opened the estate of Edith Hale.",
    ]
    expect ann.send(Server.estates.show(id)).report == before.report
  })
}

test "each bad payment is refused for its own reason, and all that's owed can then be paid" {
  play(() => {
    (ann, id) = ann_with_sample()
    stale = paying(ann, id, hales.margaret, 1.00)
    ann.send(paying(ann, id, hales.margaret, 100_000.00))
    expect refusal(ann, paying(ann, id, hales.margaret, 62_000.01))
      == "That's more than Margaret Okafor is owed. The most that can be paid is $62,000.00."
    expect refusal(ann, stale).contains("has changed since you saw it")
    for date in ["2027-03-02", "2027-03-08"] {
      early = paying(ann, id, hales.margaret, 1.00, date: date)
      expect refusal(ann, early) == "The date can't be in the future."
    }

    for (person, name) in [
      (hales.peter, "Peter Hale"),
      (hales.clara, "Clara Marsh"),
      (hales.robert, "Robert Hale"),
      (hales.edith, "Edith Hale"),
    ] {
      expect refusal(ann, paying(ann, id, person, 0.01))
        == "That's more than {name} is owed. The most that can be paid is $0.00."
    }

    ann.send(paying(ann, id, hales.margaret, 62_000.00, date: "2027-03-01"))
    expect entries_in(ann, id)
      == ["payment: Margaret Okafor 62000.00 usd", "payment: Margaret Okafor 100000.00 usd"]
  })
}

test "a payment's date or a date of death is accepted once that day has begun anywhere" {
  play(() => {
    (ann, id) = ann_with_sample()
    was = ann.send(Server.estates.show(id)).details
    redating = Server.estates.update(id, Edit.of(was, EstateDetails {
      ..was,
      died_on: day(written: "2027-03-02"),
    }))

    payment = paying(ann, id, hales.anna, 1.00, date: "2027-03-02")
    ten_o_clock = time.parse("2027-03-01T10:00:00Z") else panic("not a time")
    wait(ten_o_clock - 1m - Clock.now())
    expect refusal(ann, payment) == "The date can't be in the future."
    expect ann.send(redating) fails e and e.message == "The date of death can't be in the future."
    wait(1m)
    ann.send(payment)
    expect ann.send(redating).died_on == day(written: "2027-03-02")
  })
}

test "the history and a refusal write amounts with the sign of the estate's currency" {
  (currency, sign) = each(
    (Currency.cad, "CA$"),
    (Currency.gbp, "£"),
    (Currency.aud, "A$"),
    (Currency.nzd, "NZ$"),
    (Currency.chf, "CHF "),
    (Currency.inr, "₹"),
  )

  play(() => {
    (ann, id) = ann_with_sample()
    set_value(ann, id, 486_000.00, currency: currency)
    ann.send(paying(ann, id, hales.margaret, 123_456.07))
    expect events_in(ann, id)[0] == "Recorded a payment of {sign}123,456.07 to Margaret Okafor."
    expect refusal(ann, paying(ann, id, hales.margaret, 38_543.94))
      == "That's more than Margaret Okafor is owed. The most that can be paid is {sign}38,543.93."
  })
}

test "an amount is whole cents above zero, and a reference is up to 100 characters" {
  play(() => {
    (ann, id) = ann_with_sample()
    for (amount, length, status) in [
      ("0.00", 0, 400),
      ("-1.00", 0, 400),
      ("1.005", 0, 400),
      ("92233720368547758.07", 0, 400),
      ("0.01", 101, 400),
      ("0.01", 100, 200),
    ] {
      who: Text = "\"id\": \"{id}\", \"seen\": 1, \"person_id\": 1, \"date\": \"2026-12-01\""
      body: Text = "\{{who}, \"amount\": \"{amount}\", \"reference\": \"{"é".repeat(length)}\"}"
      expect ann.post("/_calls/payments/pay", body).status() == status
    }
  })
}

test "the row of someone who was paid and no longer inherits says why" {
  (corrected, status, reason) = each(
    (hales.lily, Status.dead, "dead"),
    (hales.lily, Status.unknown, "unknown"),
    (hales.robert, Status.living, "set_aside"),
    (hales.david, Status.unknown, "set_aside"),
  )

  play(() => {
    (ann, id) = ann_with_sample()
    ann.send(paying(ann, id, hales.lily, 5.00))
    ann.send(marking(ann, id, corrected, status))
    expect rows_in(ann, id).last() == "Lily Hale ({reason}): due 0.00, paid 5.00, overpaid 5.00"
  })
}

test "someone who is set aside and then removed keeps their name, until the estate is deleted" {
  play(() => {
    (ann, id) = ann_with_sample()
    for person in [hales.lily, hales.anna] { ann.send(paying(ann, id, person, 5.00)) }
    ann.send(marking(ann, id, hales.david, :living))
    ann.send(removing_person(ann, id, hales.david))
    expect rows_in(ann, id)[1..] == [
      "Lily Hale (removed): due 0.00, paid 5.00, overpaid 5.00",
      "Anna Hale (waiting): due 0.00, paid 5.00, overpaid 5.00",
    ]
    expect stored_rows("entries").size == 2 and stored_rows("removed_names").size == 1
    ann.send(Server.estates.delete(id, seen_now(ann, id)))
    expect stored_rows("entries").is_empty() and stored_rows("removed_names").is_empty()
  })
}

test "someone who is removed keeps their entries and can repay, and a namesake is someone else" {
  play(() => {
    (ann, id) = ann_with_sample()
    ann.send(paying(ann, id, hales.lily, 27_000.00))
    rename(ann, id, hales.lily, "Lily Shaw")
    expect entries_in(ann, id) == ["payment: Lily Shaw 27000.00 usd"]
    ann.send(removing_person(ann, id, hales.david))
    _ = add_heir(ann, id, hales.robert, "Lily Shaw")
    namesake = "Lily Shaw (inherits): due 54000.00, paid 0.00, owed 54000.00"
    expect rows_in(ann, id)[2..]
      == [namesake, "Lily Shaw (removed): due 0.00, paid 27000.00, overpaid 27000.00"]

    expect refusal(ann, repaying(ann, id, hales.lily, 27_000.01))
      == "That's more than they've been paid, which is $27,000.00."
    ann.send(repaying(ann, id, hales.lily, 27_000.00))
    expect rows_in(ann, id)[2..] == [namesake]
    expect entries_in(ann, id)
      == ["repayment: Lily Shaw 27000.00 usd", "payment: Lily Shaw 27000.00 usd"]
    expect events_in(ann, id)[0] == "Recorded a repayment of $27,000.00 from Lily Shaw."
  })
}

test "the value can be lowered, but is cleared or changes currency only once every entry is void" {
  play(() => {
    (ann, id) = ann_with_sample()
    ann.send(paying(ann, id, hales.anna, 54_000.00))
    set_value(ann, id, 45_000.00)
    expect rows_in(ann, id)[1]
      == "Anna Hale (inherits): due 5000.00, paid 54000.00, overpaid 49000.00"
    expect totals_in(ann, id).ends_with("in hand -9000.00")
    expect set_value(ann, id, none) fails e and e.message.starts_with("The value can't be cleared")
    expect set_value(ann, id, 45_000.00, currency: :eur) fails e and e.field == "currency"
    ann.send(repaying(ann, id, hales.anna, 49_000.00))
    expect totals_in(ann, id).ends_with("in hand 40000.00")

    expect refusal(ann, voiding(ann, id, 0)).ends_with("Void a repayment first.")
    for position in [1, 0] { ann.send(voiding(ann, id, position)) }
    expect totals_in(ann, id).ends_with("in hand 45000.00")
    expect events_in(ann, id)[..2] == [
      "Voided a payment of $54,000.00 to Anna Hale.",
      "Voided a repayment of $49,000.00 from Anna Hale.",
    ]
    set_value(ann, id, 45_000.00, currency: :eur)
    expect entries_in(ann, id)
      == ["void repayment: Anna Hale 49000.00 usd", "void payment: Anna Hale 54000.00 usd"]
  })
}

test "entries that cancel out still keep the value and the currency" {
  play(() => {
    (ann, id) = ann_with_sample()
    ann.send(paying(ann, id, hales.anna, 5.00))
    ann.send(repaying(ann, id, hales.anna, 5.00))
    expect set_value(ann, id, none) fails e and e.field == "value"
    expect set_value(ann, id, 486_000.00, currency: :eur) fails e and e.field == "currency"
  })
}

test "voiding an entry again changes nothing, and an out-of-date screen can't repay or void" {
  play(() => {
    (ann, id) = ann_with_sample()
    for _ in 0..2 { ann.send(paying(ann, id, hales.anna, 5.00)) }
    stale = [voiding(ann, id, 0), voiding(ann, id, 1), repaying(ann, id, hales.anna, 1.00)]
    ann.send(voiding(ann, id, 0))
    tables = ["estates", "history", "entries", "tallies"]
    before = tables.map(name => stored_rows(table: name))
    ann.send(voiding(ann, id, 0))
    for call in stale {
      expect refusal(ann, call).contains("has changed since you saw it")
    }

    for position in [-1, 2] {
      expect refusal(ann, voiding(ann, id, position)) == "There's no such entry."
    }

    early = repaying(ann, id, hales.anna, 1.00, date: "2027-03-02")
    expect refusal(ann, early) == "The date can't be in the future."
    expect tables.map(name => stored_rows(table: name)) == before
  })
}

// ## Rounds

// Pays a round as the page would, checks that it records what was shown, and returns that.
fn paid_in_round(executor: TestClient, id: Str, percent: Percent) -> List<Text> {
  (shown, earlier) =
    (executor.send(Server.payments.preview_round(id, percent)), entries_in(executor, id))
  executor.send(Server.payments.pay_round(id, Seen.of(shown.revision), percent, day(), ""))
  payouts: List<Text> = shown.payouts.map(payout => "{payout.name} {payout.amount}")
  expect entries_in(executor, id) == payouts.reversed().map(it => "payment: {it} usd") + earlier
  payouts
}

fn changes_today() -> Int {
  json.decode<Tallied>(stored_rows("tallies")[0].value).changes
}

data Tallied { changes: Int }
Tallied is json.Json

test "a round tops up the heirs who are behind, in one event, and counts a change for each" {
  play(() => {
    (ann, id) = ann_with_sample()
    ann.send(paying(ann, id, hales.margaret, 100_000.00))
    stale = paying_round(ann, id, 50)
    ann.send(paying(ann, id, hales.lily, 5_000.00))
    expect refusal(ann, stale).contains("has changed since you saw it")
    early = paying_round(ann, id, 50, date: "2027-03-02")
    expect refusal(ann, early) == "The date can't be in the future."
    expect changes_today() == 3
    expect paid_in_round(ann, id, 50)
      == ["Anna Hale 27000.00", "Lily Hale 8500.00", "Noah Hale 13500.00"]
    expect events_in(ann, id)[0] == "Recorded a round of 50%: 3 payments, $49,000.00 in all."
    expect events_in(ann, id).size == 4 and changes_today() == 6

    expect refusal(ann, paying_round(ann, id, 50)) == "A round of 50% would pay nobody."
    ann.send(confirming(ann, id, hales.june))
    expect paid_in_round(ann, id, 50) == ["Clara Marsh 81000.00"]
  })
}

test "a round is rounded down, and a round of 100% leaves nothing owed" {
  play(() => {
    (ann, id) = ann_with_sample()
    set_value(ann, id, 1_000.00)
    expect paid_in_round(ann, id, 33)
      == ["Margaret Okafor 109.99", "Anna Hale 36.66", "Lily Hale 18.33", "Noah Hale 18.33"]
    expect paid_in_round(ann, id, 100)
      == ["Margaret Okafor 223.34", "Anna Hale 74.45", "Lily Hale 37.22", "Noah Hale 37.22"]
    expect totals_in(ann, id) == "due 555.54, paid 555.54, held 444.44, in hand 444.46"
    expect ann.send(Server.estates.show(id)).report.left_by_rounding == 0.02
  })
}

test "once a correction leaves someone overpaid, nobody is paid out of what's held" {
  play(() => {
    (ann, id) = ann_with_sample()
    ann.send(paying(ann, id, hales.margaret, 162_000.00))
    tom = add_heir(ann, id, hales.edith, "Tom Hale")
    expect rows_in(ann, id)[0]
      == "Margaret Okafor (inherits): due 121500.00, paid 162000.00, overpaid 40500.00"
    expect totals_in(ann, id)
      .ends_with("owed 202500.00, overpaid 40500.00, held 162000.00, in hand 324000.00")
    short = "That would leave less in hand than is held. The most that can be paid is"
    expect refusal(ann, paying_round(ann, id, 100)) == "{short} $162,000.00 in all."
    expect entries_in(ann, id).size == 1

    ann.send(paying(ann, id, tom, 121_500.00))
    ann.send(paying(ann, id, hales.anna, 40_500.00))
    expect refusal(ann, paying(ann, id, hales.lily, 0.01)) == "{short} $0.00."
    expect rows_in(ann, id)[2].ends_with("owed 20250.00")
    ann.send(repaying(ann, id, hales.margaret, 40_500.00))
    expect paid_in_round(ann, id, 100) == ["Lily Hale 20250.00", "Noah Hale 20250.00"]
  })
}

test "an estate with no value has no account, and pays nobody" {
  play(() => {
    (ann, id) = ann_with_sample()
    set_value(ann, id, none)
    expect ann.send(Server.books.account(id)) is none
    for call in [paying(ann, id, hales.anna, 1.00), paying_round(ann, id, 100)] {
      expect refusal(ann, call) == "The estate needs a value before anyone can be paid."
    }
  })
}

// ## Access, limits and faults

// The two that a relative may make come first.
fn every_call(caller: TestClient, id: Str, seen: Seen<Int>) -> List<Reply> {
  [
    caller.post_call(Server.books.account(id)),
    caller.post_call(Server.books.entries(id, true)),
    caller.post_call(Server.payments.pay(id, seen, 1, 1.00, day(), "")),
    caller.post_call(Server.payments.repay(id, seen, 1, 1.00, day(), "")),
    caller.post_call(Server.payments.preview_round(id, 50)),
    caller.post_call(Server.payments.pay_round(id, seen, 50, day(), "")),
    caller.post_call(Server.payments.void(id, seen, 0)),
  ]
}

test "a relative records and voids nothing, and to an invitee the estate doesn't exist" {
  play(() => {
    (ann, id) = ann_with_sample()
    (bo, cy) = (admitted(ann, id, "bo"), joined("cy"))
    ann.send(admitting(id, "cy"))
    ann.send(paying(ann, id, hales.margaret, 100.00, reference: "cheque 4417"))
    seen = seen_now(ann, id)
    replies = every_call(bo, id, seen)
    expect replies.map(reply => reply.status()) == [200, 200, 403, 403, 403, 403, 403]
    expect not replies.any(reply => reply.contains("cheque 4417"))

    if_missing = every_call(cy, "0".repeat(id.size), seen)
    for at, reply in every_call(cy, id, seen) {
      expect reply.status() == 404 and reply.body == if_missing[at].body
    }

    expect statement_in(bo, id) == statement_in(ann, id) and seen_now(ann, id).value == seen.value
  })
}

test "a round that would pass the day's changes or 5,000 entries records nothing" {
  set_time_limit(5m)
  play(() => {
    (ann, id) = ann_with_sample()
    for number in 0..95 {
      _ = ann.send(Server.interview.add_child(id, 0, "{number}", :living))
    }

    _ = add_heir(ann, id, hales.edith, "The hundredth heir")
    for percent in 1..=49 { ann.send(paying_round(ann, id, percent)) }
    expect refusal(ann, paying_round(ann, id, 50)).contains("changes a day")
    expect changes_today() == 4_998
    ann.send(paying(ann, id, hales.anna, 0.01))
    ann.send(voiding(ann, id, 4_900))
    expect refusal(ann, voiding(ann, id, 0)).contains("changes a day")
    expect ann.send(Server.books.entries(id, false, "anna")).newest.size == 50

    wait(24h)
    full = "An estate can have up to 5,000 entries, including void ones."
    expect refusal(ann, paying_round(ann, id, 50)) == full
    ann.send(marking(ann, id, hales.noah, :unknown))
    ann.send(paying_round(ann, id, 50))
    ann.send(voiding(ann, id, 4_999))
    for call in [paying(ann, id, hales.anna, 0.01), repaying(ann, id, hales.anna, 0.01)] {
      expect refusal(ann, call) == full
    }

    other_id = ann.send(Server.estates.open_sample())
    ann.send(paying(ann, other_id, hales.anna, 0.01))
    expect entries_in(ann, id).size == 5_000 and entries_in(ann, other_id).size == 1
  })
}

test "of a payment, a round and a correction that are made at once, just one is saved" {
  play(() => {
    (ann, id) = ann_with_sample()
    rivals = [
      paying(ann, id, hales.anna, 54_000.00),
      paying_round(ann, id, 100),
      removing_person(ann, id, hales.anna),
    ]

    simulate(only: [], () => {
      statuses = tasks.map_index(3, device => ann.post_call(rivals[device]).status())
      expect statuses.count(status => status == 200) == 1
      paid: [Money] = [54_000.00, 270_000.00, 0]
      expect statuses.find(200).map(winner => paid[winner]) == statement_in(ann, id).totals.paid
    })
  })
}

test "a round is recorded whole and once, even if the server crashes or its disk fails" {
  play(() => {
    (ann, id) = ann_with_sample()
    (same_call, round) = (ann.with_header("idempotency-key", "half"), paying_round(ann, id, 50))
    _ = simulate(() => same_call.post_call(round))
    expect (entries_in(ann, id).size, events_in(ann, id).size) is (0, 1) | (4, 2)
    same_call.send(round)
    expect entries_in(ann, id).size == 4 and events_in(ann, id).size == 2
  })
}
