// What the screens share.
import avatar { Avatar }
import icons { Icon }
import notices { Notices }
import router
import widgets/dialog
import widgets/toasts
import widgets/tooltips
import ../../share/direction { direction_safe }
import ../../src/account
import ../../src/invitations
import ./invitation_card { InvitationCard }
import ./sign_in { SignInAgain }

// Goes around every screen.
pub view Layout(children: view()) {
  <title>"Who Inherits What Share"</title>
  if Server.session_ended { <SignInAgain/> }

  // An invisible screen keeps its typing and its scroll position.
  <div class.signed-out={Server.session_ended}>children()</div>

  <dialog.ConfirmDialog/>
  <toasts.ToastList/>
  <tooltips.Tooltips/>

  // The last title wins, and the screen's may be private.
  if Server.session_ended { <title>"Sign in again"</title> }
}

// Goes around the screens that need no account.
pub view VisitorLayout(children: view()) in Layout { <main class="flow narrow">children()</main> }

// Goes around the screens that need an account.
pub view Shell(children: view()) in Layout {
  live name = await Server.account.my_name()

  // This shows other people's changes as they're made.
  task live { await Server.follow_changes() }

  <div class="shell">
    <header>
      <a class="brand" href="/"><Icon name={icons.tree_deciduous}/>"Who Inherits What Share"</a>
      <div class="row end">
        <a class="row account-link" href="/account" aria-label="Your account">
          <Avatar name="{@name}"/>
          <span class="wide-only">{@name}</span>
        </a>
        <button
          class="ghost icon"
          aria-label="Sign out"
          title="Sign out"
          on.click={Server.sign_out("/")}
        >
          <Icon name={icons.log_out}/>
        </button>
      </div>
    </header>
    <main class="flow">children()</main>
  </div>
}

// Goes around an estate's screens. The server refuses them to someone who is only invited, so this
// shows the invitation in place of that refusal.
pub view EstateLayout(id: Text, children: view()) at "/estates/{id}" in Shell {
  live invitation = await Server.invitations.find(id)

  if @invitation is some(invitation) {
    <title>"Invitation"</title>
    <hgroup><h1>"You're invited to read an estate"</h1><p>{invitation_card.advice}</p></hgroup>
    <div class="short-form">
      <InvitationCard invitation={invitation} on.refuse={router.replace("/")}/>
    </div>
  } else {
    children()
  }
}

// An input and its label. If what's typed is refused, Stet puts the reason after the label, inside
// the div.
pub view Field(label: Str, ...input) {<div><label>{label} <input .../></label></div>}

// A field for editing a saved name. If another device changes that meanwhile, Stet's message quotes
// the new one, so this draws the message itself.
pub view NameField(label: Str, ...input) {
  <div>
    <label>{label} <input required autocomplete="off" .../></label>
    <Notices field="name" class="field-error">
      view show(notice) {
        {direction_safe(notice.text)} " " <notices.Buttons notice={notice}/>
      }
    </Notices>
  </div>
}
