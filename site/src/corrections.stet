// The controls with which the executor corrects an earlier answer.
import calls
import editing { Draft }
import icons { Icon }
import router
import widgets/dialog
import ../../src/estates { ShownEstate }
import ../../src/interview
import ../../src/report { ShownPerson }
import ./confirm_button { ConfirmButton }
import ./layout { NameField }
import ./status_choice { StatusChoice }
import ./wording

pub view EditAndRemove(estate: ShownEstate, person: ShownPerson) {
  live decision = calls.deciding_on(estate.revision)
  live name = wording.name_of(person)
  var is_editing = false

  <button class="ghost small" aria-label="Edit {@name}" on.click={@is_editing = true}>
    <Icon name={icons.pencil}/><span class="verb">"Edit"</span>
  </button>
  <ConfirmButton
    class="ghost small"
    aria-label="Remove {@name}"
    question="Remove {@name}?"
    detail={removal_warning(person)}
    accept="Remove"
    is_destructive={true}
    on.accept={await Server.interview.remove_person(estate.id, @decision.seen, person.id)}
  >
    <Icon name={icons.trash}/><span class="verb">"Remove"</span>
  </ConfirmButton>
  if @is_editing {
    <PersonEditor estate_id={estate.id} person={person} on.close={@is_editing = false}/>
  }
}

fn removal_warning(person: ShownPerson) -> Text {
  reopening = "You'll be asked to confirm their parent's children again."
  if person.descendant_count == 0 { return reopening }
  "This also removes {descendants(person)}. {reopening}"
}

fn descendants(person: ShownPerson) -> Text {
  person.descendant_count.with_noun("descendant", "descendants")
}

view PersonEditor(estate_id: Str, person: ShownPerson, on.close) {
  var draft = Draft.of(person.details)

  <dialog.Dialog aria-label="Edit a person" on.close={on.close()}>
    <form
      edits={edit @draft}
      key={person.id}
      on.submit={
        await Server.interview.update_person(estate_id, person.id, form)
        on.close()
      }
    >
      <h2>"Edit {wording.name_of(person)}"</h2>
      <NameField label="Name" value={edit @draft.name}/>
      <StatusChoice>
        view radio(status) {
          <input type="radio" name="status" value={status.name} checked={edit @draft.status}/>
        }
      </StatusChoice>
      if person.descendant_count > 0 and @draft.status.value() is not some(:dead) {
        <p class="alert warning">
          "Their {descendants(person)} will count only if they're marked as dead again."
        </p>
      }
      <div>
        <label>
          "Note, which admitted relatives can read" <textarea value={edit @draft.note}></textarea>
        </label>
      </div>
      <footer>
        <button type="button" on.click={on.close()}>"Cancel"</button>
        <button class="primary">"Save"</button>
      </footer>
    </form>
  </dialog.Dialog>
}

pub view ReopenButton(estate: ShownEstate, parent: ShownPerson) {
  live decision = calls.deciding_on(estate.revision)

  <button
    class="ghost small"
    on.click={
      await Server.interview.set_children_confirmed(estate.id, @decision.seen, parent.id, false)
      router.push("/estates/{estate.id}/questions?person={parent.id}")
    }
  >
    <Icon name={icons.rotate_ccw}/>"Reopen the list of children"
  </button>
}
