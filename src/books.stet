// The two queries that read an estate's books, and what each is proved to send.
// shown_statement.stet and entry_search.stet do the work, and payments.stet changes the books.
import server/backend { User }
import ./access
import ./entry_search { EntryList, Search, matches }
import ./inheritance { division }
import ./labels { Labels }
import ./report
import ./shown_statement {
  ShownStatement, is_right, loses_no_cent, tells_shortfall, totals_its_rows,
}
import ./spelling { as_read }
import ./state { State }
import ./statement { Statement }
import ./statement_spec

// Returns the statement, or none if the estate has no value. This has the page's word for it, since
// a query's name is its address.
export query account(user: User, db: State, id: Text) -> ShownStatement? {
  claim succeeds == (access.is_executor(db, user.id, id) or access.has_accepted(db, user.id, id))
  claim if succeeds and db.saved(id) is some(saved) { (result is none) == (saved.value is none) }
  claim if succeeds
      and result is some(shown)
      and db.saved(id) is some(saved)
      and saved.value is some(value) {
    shown.revision == saved.revision
      and is_right(shown, division(saved.family.deceased), value, access.entries(db, user.id, id))
  }

  claim if succeeds and result is some(shown) { totals_its_rows(shown) and tells_shortfall(shown) }
  claim if succeeds
      and result is some(shown)
      and db.has_sound_trees()
      and db.saved(id) is some(saved) {
    if report.of(saved.family.deceased, saved.value) returns shares { loses_no_cent(shown, shares) }
  }

  estate = access.estate_to_read(db, user.id, id)
  statement = Statement(estate.family.deceased, try estate.value, access.entries(db, user.id, id))
  ShownStatement(statement, estate.revision, Labels(db, user.id, id, estate))
}

// Gives the entries that match, with the one that was recorded last first.
export query entries(
  user: User,
  db: State,
  id: Text,
  wants_all: Bool,
  search: Search = "",
) -> EntryList {
  claim succeeds == (access.is_executor(db, user.id, id) or access.has_accepted(db, user.id, id))
  claim if succeeds {
    every shown in result.newest {
      state.contents(db.entries.row((id, shown.position)))?.entry == shown.entry
        and (shown.reference is none or access.is_executor(db, user.id, id))
    }
  }

  claim if succeeds {
    wanted = matches(db, user.id, id, search)
    result.newest.size == (if wants_all { wanted.size } else { min(100, wanted.size) })
      and result.newest.size + result.more_count == wanted.size
      and every at, shown in result.newest { shown.position == wanted[wanted.size - 1 - at] }
  }

  claim if succeeds { (result.total is none) == as_read(search).is_empty() }

  claim if succeeds and result.total is some(sum) {
    recorded = access.entries(db, user.id, id)
    sum.units
      == matches(db, user.id, id, search).sum(position => statement_spec.net(recorded[position]))
  }

  // Whoever adds up a complete list by hand gets the total that's above it.
  claim if succeeds and result.more_count == 0 and result.total is some(sum) {
    sum.units == result.newest.sum(shown => statement_spec.net(shown.entry))
  }

  labels = Labels(db, user.id, id, access.estate_to_read(db, user.id, id))
  entry_search.list(labels, access.entries(db, user.id, id), wants_all, search)
}
