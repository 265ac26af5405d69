// What each heir has been paid and is still owed, with the entries that make it so.
import calls
import icons { Icon }
import router
import ../../share/direction { direction_safe }
import ../../src/books
import ../../src/entry_search { EntryList, Search }
import ../../src/estates { ShownEstate }
import ../../src/ledger { Kind }
import ../../src/payments
import ../../src/shown_statement { ShownStatement }
import ./statement_table { StatementTable }
import ./entry_table { EntryTable }
import ./estate_header { EstateHeader }
import ./layout { EstateLayout }
import ./payment_forms { EntryDialog, RoundForm, TypedEntry }
import ./payment_warnings { ShortfallWarning }
import ./wording

view PaymentsScreen(
  id: Text,
  all: Bool = false,
  search: Search = "",
) at "/estates/{id}/payments" in EstateLayout {
  live estate = await Server.estates.show(id)
  live statement = await Server.books.account(id)
  live entries = await Server.books.entries(id, all, search)

  <EstateHeader estate={@estate} current="Payments"/>
  if @statement is some(statement) {
    <StatementSection estate={@estate} statement={statement}/>
  } else {
    <div class="empty">
      <p>"This estate needs a value before payments can be recorded."</p>
      if @estate.is_executor { <a href="/estates/{id}/details">"Give it a value"</a> }
    </div>
  }
  if not @entries.newest.is_empty() or @entries.total is not none {
    <Entries estate={@estate} entries={@entries} search={search}/>
  }
}

view Entries(estate: ShownEstate, entries: EntryList, search: Search) {
  live count = entries.newest.size + entries.more_count
  live hint = if estate.is_executor { "Search by name or reference" } else { "Search by name" }
  live phrase = direction_safe(search.trim())
  var typed = Text(search)

  // Back and "Clear" change the search without any typing.
  task follow_address {
    restart on search

    @typed = search
  }

  fn find(text: Search) { router.step("/estates/{estate.id}/payments?search={text}") }

  <div class="stack entries">
    <h2>"Entries"</h2>
    <form class="search screen-only" role="search" on.submit={find(form)}>
      <div>
        <input
          name="text"
          type="search"
          value={edit @typed}
          aria-label={@hint}
          placeholder={@hint}
          autocomplete="off"
        />
      </div>
      <button>"Search"</button>
      if entries.total is not none {
        <button type="button" class="ghost" on.click={find("")}>"Clear"</button>
      }
    </form>
    <div class="found" role="status">
      if entries.total is some(total) {
        if @count == 0 {
          <p>"Nothing matches “{@phrase}”."</p>
          if not estate.is_executor {
            <small class="muted">"Only the executor can search by reference."</small>
          }
        } else {
          <p>
            "{@count.with_noun("entry matches", "entries match")} “{@phrase}”. "
            <b>"Total: {wording.money(estate, total)}"</b>
          </p>
          <small class="muted">"That's payments less repayments, leaving out void ones."</small>
        }
      }
    </div>
    if @count > 0 { <EntryTable estate={estate} entries={entries.newest}/> }
    if entries.more_count > 0 {
      <p class="muted">
        "{entries.more_count.with_noun("earlier entry isn't", "earlier entries aren't")} listed. "
        <a
          class="screen-only"
          href={router.with_current_query("/estates/{estate.id}/payments?all=true")}
        >
          if entries.total is none { "Show all entries" } else { "Show all matches" }
        </a>
      </p>
    }
  </div>
}

view StatementSection(estate: ShownEstate, statement: ShownStatement) {
  live decision = calls.deciding_on(statement.revision)
  var chosen: (Int, Kind)? = none  // whom an entry is being typed for, and its kind

  fn record(person_id: Int, kind: Kind, typed: TypedEntry) {
    TypedEntry { amount, date, reference } = typed
    if kind == :payment {
      await Server.payments.pay(estate.id, @decision.seen, person_id, amount, date, reference)
    } else {
      await Server.payments.repay(estate.id, @decision.seen, person_id, amount, date, reference)
    }

    @chosen = none
  }

  <div class="stack account">
    <div class="row">
      <h2>"The account"</h2>
      <button class="ghost end" on.click={Window.print()}>
        <Icon name={icons.printer}/>"Print"
      </button>
    </div>
    <dl class="stats">
      <div>
        <dt>"In hand"</dt>
        <dd class.danger={statement.in_hand < statement.held}>
          {wording.money(estate, statement.in_hand)}
        </dd>
      </div>
      <div><dt>"Held for open questions"</dt><dd>{wording.money(estate, statement.held)}</dd></div>
    </dl>
    <ShortfallWarning estate={estate} statement={statement}/>
    <StatementTable estate={estate} statement={statement} on.choose={@chosen = value}/>
    <small class="muted footnote">
      "In hand is the estate's value, less all that's paid."
      if estate.report.without_heir.amount is some(amount) and amount > 0 {
        " {wording.money(estate, amount)} is without an heir."
      }
      if estate.report.left_by_rounding is some(left) and left > 0 {
        " {wording.money(estate, left)} is left by rounding."
      }
    </small>
    if estate.is_executor { <RoundForm estate={estate} statement={statement}/> }
  </div>
  if @chosen is some((person_id, kind))
      and statement.rows.first_where(it => it.person_id == person_id) is some(row) {
    <EntryDialog
      estate={estate}
      statement={statement}
      row={row}
      kind={kind}
      on.record={await record(person_id, kind, value)}
      on.close={@chosen = none}
    />
  }
}
