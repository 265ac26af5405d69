// An invitation to an estate, with the buttons that answer it.
import ../../src/invitations { Invitation }

pub view InvitationCard(invitation: Invitation) {
  live description = "{invitation.name} from {invitation.executor.address}"

  <article class="card stack invitation">
    <hgroup><p class="eyebrow">"The estate of"</p><h2>{invitation.name}</h2></hgroup>
    <dl>
      <dt>"Executor"</dt>
      <dd>{invitation.executor.name}</dd>
      <dt>"Sent from"</dt>
      <dd><b>{invitation.executor.address}</b></dd>
    </dl>
    <div class="row answers">
      <button
        aria-label="Accept {@description}"
        on.click={await Server.invitations.accept(invitation.id)}
      >
        "Accept"
      </button>
    </div>
  </article>
}

pub const advice = "Anyone can join under any name, so accept only if you know the address."
