// An invitation to an estate, with the buttons that answer it.
import widgets/dialog
import ../../share/direction { contained }
import ../../src/invitations { Invitation }

pub view InvitationCard(invitation: Invitation, on.refuse) {
  live description = "{contained(invitation.name)} from {invitation.executor.address}"

  fn decline() {
    detail = "It will be gone unless {invitation.executor.address} invites you again."
    if await dialog.confirm("Decline this invitation?", detail: detail, accept: "Decline it") {
      await Server.invitations.decline(invitation.id)
      await on.refuse()
    }
  }

  fn block() {
    if await dialog.confirm(
      "Block {invitation.executor.address}?",
      detail: "This hides all of their invitations, and they aren't told. You can undo it on your account page.",
      accept: "Block them",
    ) {
      await Server.invitations.block(invitation.id)
      await on.refuse()
    }
  }

  <article class="card stack invitation">
    <hgroup><p class="eyebrow">"The estate of"</p><h2>{contained(invitation.name)}</h2></hgroup>
    <dl>
      <dt>"Executor"</dt>
      <dd>{contained(invitation.executor.name)}</dd>
      <dt>"Sent from"</dt>
      <dd><b>{invitation.executor.address}</b></dd>
    </dl>
    <div class="row answers">
      <button
        aria-label="Accept {@description}"
        on.click={await Server.invitations.accept(invitation.id)}
      >
        "Accept"
      </button>
      <button class="ghost" aria-label="Decline {@description}" on.click={await decline()}>
        "Decline"
      </button>
      <button
        class="ghost end"
        aria-label="Block {invitation.executor.address}"
        on.click={await block()}
      >
        "Block"
      </button>
    </div>
  </article>
}

pub const advice = "Anyone can join under any name, so accept only if you know the address."
