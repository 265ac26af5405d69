// The executor's list of those who may read an estate. Anyone else gets the error page.
import avatar { Avatar }
import browser
import calls
import icons { Icon }
import widgets/relative_time { RelativeTime }
import widgets/toasts
import ../../src/estates
import ../../src/relatives { Relative }
import ./confirm_button { ConfirmButton }
import ./estate_header { EstateHeader }
import ./layout { EstateLayout, Field }

view RelativesScreen(id: Text) at "/estates/{id}/relatives" in EstateLayout {
  live estate = await Server.estates.show(id)
  live admitted = await Server.relatives.list(id)

  <EstateHeader estate={@estate} current="Relatives"/>
  <div class="with-aside">
    <div class="stack">
      <hgroup>
        <h2>"Who can read this estate"</h2>
        <p>
          "Once they accept, they see the whole tree with your notes, the shares, the open questions, and the payments without their references. Only you can change them."
        </p>
      </hgroup>
      if @admitted.is_empty() { <p class="empty">"So far, only you can."</p> }
      <ul class="list relatives" tabindex="-1">
        for relative in @admitted { <RelativeRow estate_id={id} relative={relative}/> }
      </ul>
    </div>
    <AdmissionForm estate_id={id}/>
  </div>
}

view RelativeRow(estate_id: Str, relative: Relative) {
  live decision = calls.deciding_on(relative)

  <li>
    <Avatar name="{relative.name}"/>
    <div><b>{relative.name}</b><small>{relative.address}</small></div>
    <small class="muted wide-only">
      "Admitted " <RelativeTime at={relative.admitted_at} is_past={true}/>
    </small>
    <span class="badge" class.success={relative.has_accepted}>
      if relative.has_accepted { "Accepted" } else { "Invited" }
    </span>
    <ConfirmButton
      class="ghost"
      aria-label="Remove {relative.address}"
      question="Remove {relative.name}'s access?"
      detail="They'll no longer be able to read this estate. Nobody's share changes."
      accept="Remove access"
      is_destructive={true}
      on.accept={await Server.relatives.remove(estate_id, @decision.seen)}
    >
      "Remove"
    </ConfirmButton>
  </li>
}

view AdmissionForm(estate_id: Str) {
  fn copy_link() {
    link: Text = "{window.location.origin}/estates/{estate_id}"
    if await Clipboard.write(link) {
      toasts.show("The link is copied.", kind: :success)
    } else {
      toasts.show("Copy this link: {link}", duration: 0s)
    }
  }

  <aside class="card stack">
    <h2>"Admit a relative"</h2>
    <form
      on.submit={
        await Server.relatives.admit(estate_id, form)
        form.reset()
      }
    >
      <Field label="Their name" name="name" required autocomplete="off"/>
      <Field label="Their email" name="address" type="email" required autocomplete="off"/>
      <button class="primary">"Admit"</button>
    </form>
    <small class="muted">
      "We don't email them, since this news should come from you. Send them the link, and ask them to join with that address and accept."
    </small>
    <div>
      <button on.click={await copy_link()}><Icon name={icons.link}/>"Copy the link"</button>
    </div>
  </aside>
}
