// The controls with which the executor answers a question.
import calls
import icons { Icon }
import widgets/toasts
import ../../share/direction { direction_safe }
import ../../src/estates { ShownEstate }
import ../../src/family { Status }
import ../../src/interview
import ../../src/report { ShownPerson }
import ./corrections { EditAndRemove }
import ./layout { Field }
import ./lineage
import ./status_choice { StatusChoice }
import ./wording

// `asked_at` is the revision before the answer, and any change after that one stops the undo.
data Answered { estate_id: Text, asked_at: Int, person: ShownPerson }

// An answer takes its question off the screen, so the offer to undo it lives outside any view.
var last_answered: Answered? = none

// While an action waits with a save after it, Stet takes that save to be in doubt. A task doesn't
// count.
task offer_undo {
  restart on @last_answered

  answered = copy @last_answered else return
  saved: Text = "Your answer about {wording.name_of(answered.person)} is saved."
  if await toasts.show_with_button(saved, "Undo") { undo(answered) }
}

action undo(answered: Answered) {
  queue if running

  Answered { estate_id, asked_at, person } = answered

  // allow(unchecked-edit): this is the revision that her own answer made, and not a refreshed one.
  seen = calls.Seen.of(asked_at + 1)
  if person.details.status == :unknown {
    await Server.interview.set_status(estate_id, seen, person.id, :unknown)
  } else {
    await Server.interview.set_children_confirmed(estate_id, seen, person.id, false)
  }
}

pub view StatusAnswer(estate: ShownEstate, person: ShownPerson) {
  live decision = calls.deciding_on(estate.revision)

  fn answer(status: Status) {
    answered = Answered { estate_id: estate.id, asked_at: estate.revision, person }
    await Server.interview.set_status(estate.id, @decision.seen, person.id, status)
    @last_answered = answered
  }

  <div class="row">
    <button on.click={await answer(:living)}>"Yes, they are living"</button>
    <button on.click={await answer(:dead)}>"No, they have died"</button>
  </div>
  <small class="muted">
    "If you don't know yet, leave this open. Nobody else gets their share meanwhile."
  </small>
}

pub view ChildrenAnswer(estate: ShownEstate, parent: ShownPerson) {
  live decision = calls.deciding_on(estate.revision)
  live child_count = lineage.children(estate, parent).size
  var typed_name = ""

  // A name that's typed and not added would otherwise be left out of the estate unnoticed.
  fn confirm() {
    if not @typed_name.is_blank() {
      fail calls.invalid(
        "{direction_safe(@typed_name)} hasn't been added yet. Add them, or clear the name."
      )
    }

    answered = Answered { estate_id: estate.id, asked_at: estate.revision, person: parent }
    await Server.interview.set_children_confirmed(estate.id, @decision.seen, parent.id, true)
    @last_answered = answered
  }

  // allow(unchecked-edit): this only adds a child, and its one default is a constant.
  <form
    class="new-child"
    on.submit={
      _ = await Server.interview.add_child(estate.id, parent.id, form)
      form.reset()
      @typed_name = ""
      Window.focus("child-name")
    }
  >
    <Field
      label="Child's name"
      id="child-name"
      name="name"
      required
      autocomplete="off"
      on.input={@typed_name = value}
    />
    <StatusChoice>
      view radio(status) {
        <input type="radio" name="status" value={status.name} checked={status == :living}/>
      }
    </StatusChoice>
    <button><Icon name={icons.plus}/>"Add child"</button>
  </form>
  <form class="confirmation" on.submit={await confirm()}>
    <small class="muted">"List every child, including any who have died or lost touch."</small>
    <button class.primary={@child_count > 0}>{wording.confirmation(@child_count)}</button>
  </form>
}

pub view ChildList(estate: ShownEstate, parent: ShownPerson) {
  live children = lineage.children(estate, parent)

  if @children.is_empty() {
    <p class="muted">"No children have been listed yet."</p>
  } else {
    <ul class="list children">
      for child in @children {
        <li>
          <div>{wording.name_of(child)}</div>
          <StatusBadge status={child.details.status}/>
          if estate.is_executor { <EditAndRemove estate={estate} person={child}/> }
        </li>
      }
    </ul>
  }
}

pub view StatusBadge(status: Status) {
  <span class="badge" class.success={status == :living} class.warning={status == :unknown}>
    {wording.status(status)}
  </span>
}
