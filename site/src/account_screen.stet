// A user's own account.
import ../../src/account { Executor }
import ../../src/invitations
import ./executor_name { ExecutorName }
import ./layout { Field, Shell }

view AccountScreen() at "/account" in Shell {
  live address = await Server.account.my_email()
  live blocked = await Server.invitations.blocked()
  var is_changed = false

  <title>"Your account"</title>
  <hgroup><h1>"Your account"</h1><p>"An executor can admit you as {@address}."</p></hgroup>
  <form
    class="card short-form"
    on.submit={
      @is_changed = false
      await Server.account.change_password(form)
      form.reset()
      @is_changed = true
    }
  >
    <Field
      label="Current password"
      name="old_password"
      type="password"
      required
      autocomplete="current-password"
    />
    <Field
      label="New password"
      name="new_password"
      type="password"
      required
      autocomplete="new-password"
    />
    <button class="primary">"Change password"</button>
    <p role="status">
      if @is_changed { "Your password has been changed." }
    </p>
  </form>
  <BlockedExecutors blocked={@blocked}/>
}

view BlockedExecutors(blocked: [Executor]) {
  <div class="card stack short-form">
    <hgroup>
      <h2>"Blocked executors"</h2>
      <p>
        if blocked.is_empty() {
          "You haven't blocked anyone."
        } else {
          "Unblocking one brings back any of their invitations that still stand."
        }
      </p>
    </hgroup>
    <ul class="list blocked" tabindex="-1">
      for executor in blocked {
        <li>
          <div><ExecutorName executor={executor}/></div>
          <button
            class="ghost"
            aria-label="Unblock {executor.address}"
            on.click={await Server.invitations.unblock(executor.address)}
          >
            "Unblock"
          </button>
        </li>
      }
    </ul>
  </div>
}
