// The first screen lists the user's invitations and the estates that they may read, and opens new
// ones.
import icons { Icon }
import router
import ../../src/account
import ../../src/estates { ListedEstate }
import ../../src/invitations { Inbox }
import ./executor_name { ExecutorName }
import ./invitation_card { InvitationCard }
import ./layout { Shell }

view HomeScreen() at "/" in Shell {
  live listed = await Server.estates.list()
  live inbox = await Server.invitations.list()
  live address = await Server.account.my_email()

  <title>"Your estates"</title>
  <header>
    <h1>"Your estates"</h1>
    <button
      class="ghost"
      on.click={
        id = await Server.estates.open_sample()
        router.push("/estates/{id}")
      }
    >
      "Try a sample family"
    </button>
    <a class="button primary" href="/new"><Icon name={icons.plus}/>"Open an estate"</a>
  </header>
  if @listed.is_empty() and not @inbox.newest.is_empty() {
    <p class="muted">"No estates yet. One appears here once you accept its invitation."</p>
  } else if @listed.is_empty() {
    <div class="empty">
      <Icon name={icons.tree_deciduous}/>
      <h2>"No estates yet"</h2>
      <p>
        "If you're settling an estate, open it here and answer a few questions about the family."
      </p>
      <p>"If you're a relative, ask the executor to admit {@address}."</p>
    </div>
  }
  <ul class="estates">
    for estate in @listed { <EstateCard estate={estate}/> }
  </ul>
  if not @inbox.newest.is_empty() { <Invitations inbox={@inbox}/> }
}

view Invitations(inbox: Inbox) {
  <section>
    <hgroup><h2>"Invitations"</h2><p>{invitation_card.advice}</p></hgroup>
    <div class="invitations" tabindex="-1">
      for invitation in inbox.newest { <InvitationCard invitation={invitation}/> }
    </div>
    if inbox.more_count > 0 {
      <p class="muted">"{inbox.more_count.with_noun("more is", "more are")} waiting."</p>
    }
  </section>
}

view EstateCard(estate: ListedEstate) {
  <li>
    <a class="card" href="/estates/{estate.id}" aria-label="{estate.name}">
      <h2>{estate.name}</h2>
      <p class="muted">
        if estate.is_executor {
          "You are the executor"
        } else {
          <ExecutorName executor={estate.executor}/> " is the executor"
        }
      </p>
      <div class="progress" aria-hidden="true">
        <div style.width="{100.0 - estate.held.percent}%"></div>
      </div>
      <p class="row">
        <span>"{estate.heir_count.with_noun("heir", "heirs")} found"</span>
        if estate.question_count == 0 {
          <span class="badge success end">"No open questions"</span>
        } else {
          <span class="badge warning end">
            {estate.question_count.with_noun("open question", "open questions")}
          </span>
        }
      </p>
    </a>
  </li>
}
