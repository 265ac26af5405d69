// What a visitor sees, whichever address they came to.
import icons { Icon }
import ./sign_in { SignInForm }

pub view Welcome() {
  <main class="welcome">
    <div class="stack">
      <Icon class="mark" name={icons.tree_deciduous}/>
      <h1>"Who Inherits What Share"</h1>
      <p class="muted pitch">
        "Answer a few questions about the family, and see each heir's exact share and the reason for it."
      </p>
      <figure>
        <div class="example">
          <p><b class="fraction">"1/2"</b>"A daughter"</p>
          <p><b class="fraction">"1/4"</b>"A grandson"</p>
          <p class="held"><b class="fraction">"1/4"</b>"Held"</p>
        </div>
        <figcaption class="muted">
          "A late son's half passes to his two children. One has lost touch, so her share is held."
        </figcaption>
      </figure>
      <p class="muted">
        "Did an executor send you here? Join with the email address that they admitted."
      </p>
    </div>
    <SignInForm/>
  </main>
}
