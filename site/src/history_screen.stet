// Every change that the executor has made, newest first.
import locale
import ../../src/estates
import ../../src/history
import ./estate_header { EstateHeader }
import ./layout { EstateLayout }

view HistoryScreen(id: Text, before: Int? = none) at "/estates/{id}/history" in EstateLayout {
  live estate = await Server.estates.show(id)
  live page = await Server.history.list(id, before)

  <EstateHeader estate={@estate} current="History"/>
  <div class="stack">
    <hgroup>
      <h2>"What the executor has changed"</h2>
      <p>"Every admitted relative can read this, and nobody can edit it."</p>
    </hgroup>
    <ol class="list history">
      for change in @page.events {
        <li>
          <div>{change.text}</div>
          <small class="muted">{locale.date_time(change.at)}</small>
        </li>
      }
    </ol>
    <div class="row">
      if before is not none { <a href="/estates/{id}/history">"Newest changes"</a> }
      if @page.next is some(next) {
        <a class="end" href="/estates/{id}/history?before={next}">"Older changes"</a>
      }
    </div>
  </div>
}
