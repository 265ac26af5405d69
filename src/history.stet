// The record of what the executor has changed, so that a relative can see why a share has moved.
// event_wording.stet has what each event says.
import server/backend { User }
import ../share/direction { DirectionSafe }
import ./access
import ./state { Event, State }

const page_size = 50

pub data ShownEvent { key revision: Int, at: Moment, text: DirectionSafe }

// `next` is what to pass as `before` for the following page, if there is one.
pub data HistoryPage { events: List<ShownEvent>, next: Int? }

spec fn is_event_of(db: State, id: Str, shown: ShownEvent) -> Bool {
  state.contents(db.history.row((id, shown.revision)))
    == Event { at: shown.at, text: Text(shown.text) }
}

// Gives the newest events first.
export query list(user: User, db: State, id: Text, before: Int?) -> HistoryPage {
  claim succeeds == (access.is_executor(db, user.id, id) or access.has_accepted(db, user.id, id))
  claim if succeeds {
    every shown in result.events { is_event_of(db, id, shown) }
  }

  latest = access.estate_to_read(db, user.id, id).revision
  end = (before else Int.max_value()).clamp(1, latest + 1)
  start = max(1, end - page_size)
  var events = List<ShownEvent>()
  for revision in reverse start..end {
    saved = access.event(db, user.id, id, revision)
    events.push(ShownEvent { revision, at: saved.at, text: DirectionSafe(saved.text) })
  }

  HistoryPage { events, next: if start > 1 { start } else { none } }
}
