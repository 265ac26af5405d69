// Counts each user's changes. Only taking rows away is free, so that nobody who has reached the
// limit is kept from shutting out a relative or deleting an estate.
import calls
import time
import ./state { State, Tally, max_daily_changes }

pub fn count_change(edit db: State, user_id: Str, now: Moment, count: Size = 1) {
  claim succeeds == ((old db).changes_on(user_id, time.date(now)) + count <= max_daily_changes)

  day = time.date(now)
  changes = db.changes_on(user_id, day)
  if changes > max_daily_changes - count {
    fail calls.invalid("You can make up to {max_daily_changes} changes a day. Try again tomorrow.")
  }

  db.tallies.put(user_id, Tally { day, changes: changes + count })
}

test "each user has 5,000 changes, and as many again the next day" {
  var db = State {}
  for midnight in [Moment.epoch(), Moment.epoch() + 24h] {
    for _ in 0..5_000 { count_change(edit db, "ann", midnight) }
    expect count_change(edit db, "ann", midnight + 24h - 1ms) fails e
      and e.message == "You can make up to 5000 changes a day. Try again tomorrow."
    count_change(edit db, "bo", midnight)
  }
}

test "several changes are counted together, or not at all" {
  var db = State {}
  count_change(edit db, "ann", Moment.epoch(), count: 4_997)
  expect count_change(edit db, "ann", Moment.epoch(), count: 4) fails _
  count_change(edit db, "ann", Moment.epoch(), count: 3)
  expect count_change(edit db, "ann", Moment.epoch()) fails _
}
