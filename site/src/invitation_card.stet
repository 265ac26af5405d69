// An invitation to an estate, with the buttons that answer it.
import ../../src/invitations { Invitation }
import ./confirm_button { ConfirmButton }

pub view InvitationCard(invitation: Invitation, on.refuse) {
  live description = "{invitation.name} from {invitation.executor.address}"

  <article class="card stack invitation">
    <hgroup><p class="eyebrow">"The estate of"</p><h2>{invitation.name}</h2></hgroup>
    <dl>
      <dt>"Executor"</dt>
      <dd>{invitation.executor.name}</dd>
      <dt>"Sent from"</dt>
      <dd><b>{invitation.executor.address}</b></dd>
    </dl>
    <div class="row answers">
      <button
        aria-label="Accept {@description}"
        on.click={await Server.invitations.accept(invitation.id)}
      >
        "Accept"
      </button>
      <ConfirmButton
        class="ghost"
        aria-label="Decline {@description}"
        question="Decline this invitation?"
        detail="It will be gone unless {invitation.executor.address} invites you again."
        accept="Decline it"
        on.accept={
          await Server.invitations.decline(invitation.id)
          await on.refuse()
        }
      >
        "Decline"
      </ConfirmButton>
      <ConfirmButton
        class="ghost end"
        aria-label="Block {invitation.executor.address}"
        question="Block {invitation.executor.address}?"
        detail="This hides all of their invitations, and they aren't told. You can undo it on your account page."
        accept="Block them"
        on.accept={
          await Server.invitations.block(invitation.id)
          await on.refuse()
        }
      >
        "Block"
      </ConfirmButton>
    </div>
  </article>
}

pub const advice = "Anyone can join under any name, so accept only if you know the address."
