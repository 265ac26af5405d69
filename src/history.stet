// The record of what the executor has changed, so that a relative can see why a share has moved.
import server/backend { User }
import ./access
import ./family { Details, Person }
import ./state { Event, State }

const page_size = 50

pub data ShownEvent { key revision: Int, at: Moment, text: Text }

// `next` is what to pass as `before` for the following page, if there is one.
pub data HistoryPage { events: List<ShownEvent>, next: Int? }

spec fn is_event_of(db: State, id: Str, shown: ShownEvent) -> Bool {
  state.contents(db.history.row((id, shown.revision))) == Event { at: shown.at, text: shown.text }
}

// Gives the newest events first.
export query list(user: User, db: State, id: Text, before: Int?) -> HistoryPage {
  claim succeeds == (access.is_executor(db, user.id, id) or access.has_accepted(db, user.id, id))
  claim if succeeds {
    every shown in result.events { is_event_of(db, id, shown) }
  }

  latest = access.estate_to_read(db, user.id, id).revision
  end = (before else Int.max_value()).clamp(1, latest + 1)
  start = max(1, end - page_size)
  var events = List<ShownEvent>()
  for revision in reverse start..end {
    saved = access.event(db, user.id, id, revision)
    events.push(ShownEvent { revision, at: saved.at, text: saved.text })
  }

  HistoryPage { events, next: if start > 1 { start } else { none } }
}

// ## The wording of events

pub fn addition(child: Details, parent: Person) -> Text {
  "Added {child.name} ({child.status.name}) as a child of {parent.details.name}."
}

pub fn confirmation(parent: Person) -> Text {
  name = parent.details.name
  if not parent.are_children_confirmed { return "Reopened the list of {name}'s children." }
  if parent.children.is_empty() { return "Confirmed that {name} had no children." }
  "Confirmed that {name} had {parent.children.size.with_noun("child", "children")}."
}

// A note isn't quoted, so that one which is taken back is gone.
pub fn correction(was: Details, now: Details) -> Text {
  var sentences = List<Text>()
  if now.name != was.name { sentences.push("Renamed {was.name} to {now.name}.") }
  if now.status != was.status {
    sentences.push("Changed {now.name} from {was.status.name} to {now.status.name}.")
  }

  if now.note != was.note { sentences.push("Changed the note about {now.name}.") }
  sentences.join(" ")
}

pub fn removal(person: Person) -> Text {
  count = person.descendant_count()
  if count == 0 { return "Removed {person.details.name}." }
  "Removed {person.details.name} and {count.with_noun("descendant", "descendants")}."
}
