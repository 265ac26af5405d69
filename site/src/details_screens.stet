// Opening an estate, and later editing or deleting it.
import calls
import editing { Draft }
import router
import widgets/toasts
import ../../src/estates { EstateDetails, ShownEstate }
import ../../src/state { Currency }
import ./confirm_button { ConfirmButton }
import ./estate_header { EstateHeader }
import ./layout { EstateLayout, Field, NameField, Shell }
import ../../src/account
import ./wording

view NewEstateScreen() at "/new" in Shell {
  live executor = await Server.account.my_name()
  var draft = Draft<EstateDetails>.blank()

  <title>"Open an estate"</title>
  <hgroup>
    <h1>"Open an estate"</h1>
    <p>"You, {@executor}, will be its executor. Nobody else sees it until you admit them."</p>
  </hgroup>
  <form
    class="card short-form"
    edits={edit @draft}
    key={1}
    on.submit={
      id = await Server.estates.open(form)
      router.push("/estates/{id}/questions")
    }
  >
    <EstateFields draft={edit @draft}/>
    <footer>
      <button type="button" on.click={router.push("/")}>"Cancel"</button>
      <button class="primary">"Start the interview"</button>
    </footer>
  </form>
}

view DetailsScreen(id: Text) at "/estates/{id}/details" in EstateLayout {
  live estate = await Server.estates.show(id)

  <EstateHeader estate={@estate} current="Details"/>
  if @estate.is_executor {
    <DetailsForm estate={@estate}/>
    <Deletion estate={@estate}/>
  } else {
    <p class="empty">"Only the executor can change this estate."</p>
  }
}

view DetailsForm(estate: ShownEstate) {
  var draft = Draft.of(estate.details)

  <form
    class="card short-form"
    edits={edit @draft}
    key={estate.id}
    on.submit={
      await Server.estates.update(estate.id, form)
      toasts.show("The details are saved.", kind: :success)
    }
  >
    <EstateFields draft={edit @draft}/>
    <footer><button class="primary">"Save"</button></footer>
  </form>
}

view EstateFields(edit draft: Draft<EstateDetails>) {
  <NameField label="Who has died?" value={edit @draft.name}/>
  <Field label="Date of death (optional)" type="date" value={edit @draft.died_on}/>
  <div class="columns value-fields">
    <Field label="Value to divide (optional)" inputmode="decimal" value={edit @draft.value}/>
    <label>
      "Currency"
      <select value={edit @draft.currency}>
        for currency in Currency.all {
          <option value={currency.name}>{currency.name.upper_ascii()}</option>
        }
      </select>
    </label>
  </div>
  <small class="muted">
    "Give what's left after debts and costs, and each share gets an amount too."
  </small>
}

view Deletion(estate: ShownEstate) {
  live decision = calls.deciding_on(estate.revision)

  <div class="card stack short-form">
    <h2>"Delete this estate"</h2>
    <p class="muted">
      "Everything in it is removed, for you and for the relatives you've admitted."
    </p>
    <div>
      <ConfirmButton
        class="danger"
        question="Delete the estate of {wording.name_of_deceased(estate)}?"
        detail="This can't be undone."
        accept="Delete"
        is_destructive={true}
        on.accept={
          await Server.estates.delete(estate.id, @decision.seen)
          router.replace("/")
        }
      >
        "Delete the estate"
      </ConfirmButton>
    </div>
  </div>
}
