// Relatives send tips here, and the executor reads them.
import widgets/relative_time { RelativeTime }
import ../../src/estates { ShownEstate }
import ../../src/tips { ShownTip }
import ./confirm_button { ConfirmButton }
import ./estate_header { EstateHeader }
import ./layout { EstateLayout }
import ./wording

view TipsScreen(id: Text, person: Int = 0) at "/estates/{id}/tips" in EstateLayout {
  live estate = await Server.estates.show(id)
  live waiting = await Server.tips.list(id)

  <EstateHeader estate={@estate} current="Tips"/>
  <div class="with-aside">
    <div class="stack" tabindex="-1">
      <hgroup>
        <h2>
          if @estate.is_executor {
            "What relatives have told you"
          } else {
            "What you've told the executor"
          }
        </h2>
        <p>
          "Only its writer and the executor can read a tip. It stays here until it's been dealt with."
        </p>
      </hgroup>
      if @waiting.is_empty() { <p class="empty">"No tips are waiting."</p> }
      for tip in @waiting { <TipCard estate={@estate} tip={tip}/> }
    </div>
    if not @estate.is_executor { <TipForm estate={@estate} person_id={person}/> }
  </div>
}

view TipCard(estate: ShownEstate, tip: ShownTip) {
  live kinship = wording.kinship_if_in_tree(estate, tip.person_id)

  <article class="card stack tip">
    <hgroup>
      <p class="eyebrow">"About {tip.about}"</p>
      if @kinship != "" { <p class="kinship">{@kinship}</p> }
    </hgroup>
    <p class="note">{tip.text}</p>
    <div class="row">
      <b>{tip.author else "You"}</b>
      <RelativeTime class="muted" at={tip.at} is_past={true}/>
      <ConfirmButton
        class="small end"
        question="Remove this tip for both of you?"
        accept="Remove it"
        on.accept={await Server.tips.remove(estate.id, tip.id)}
      >
        if estate.is_executor { "Dealt with" } else { "Withdraw" }
      </ConfirmButton>
    </div>
  </article>
}

view TipForm(estate: ShownEstate, person_id: Int) {
  <aside class="card stack">
    <h2>"Send a tip"</h2>
    // allow(unchecked-edit): this only adds a tip, and suggests whom it's about.
    <form
      on.submit={
        await Server.tips.send(estate.id, form)
        form.reset()
      }
    >
      <label>
        "Who is it about?"
        <select name="person_id" value="{person_id}">
          for person in estate.report.people {
            <option value="{person.id}">
              "{wording.name_of(person)} ({wording.kinship(estate, person)})"
            </option>
          }
        </select>
      </label>
      <div><label>"What do you know?" <textarea name="text" required></textarea></label></div>
      <button class="primary">"Send to the executor"</button>
    </form>
  </aside>
}
