// Who gets what: the totals, a bar of the whole estate, and a table of its shares.
import icons { Icon }
import router
import widgets/dialog
import ../../src/books
import ../../src/estates { ShownEstate }
import ../../src/report { Portion, ShownPerson }
import ../../src/shown_statement { ShownStatement }
import ./estate_header { EstateHeader }
import ./explanation { Explanation }
import ./layout { EstateLayout }
import ./lineage
import ./shares_table { SharesTable }
import ./wording

view SharesScreen(id: Text, person: Int? = none) at "/estates/{id}" in EstateLayout {
  live estate = await Server.estates.show(id)
  live statement = await Server.books.account(id)
  live question_count = lineage.open_questions(@estate).size

  <EstateHeader estate={@estate} current="Shares"/>
  if @statement is some(statement) and statement.totals.overpaid > 0 {
    <OverpaidWarning estate={@estate} statement={statement}/>
  }
  <dl class="stats">
    <Total estate={@estate} label="Goes to heirs" portion={@estate.report.inherited}/>
    <Total estate={@estate} label="Held" portion={@estate.report.held}/>
    <Total estate={@estate} label="Without an heir" portion={@estate.report.without_heir}/>
  </dl>
  <ShareBar estate={@estate}/>
  if @question_count > 0 {
    <div class="row unsettled">
      <p>
        <b>"{@question_count.with_noun("question is", "questions are")} still open. "</b>
        "An answer may raise an heir's share, but can't lower it."
      </p>
      <a class="button primary end" href="/estates/{id}/questions">
        if @estate.is_executor { "Continue the interview" } else { "See the open questions" }
      </a>
    </div>
  }
  <SharesTable estate={@estate}/>
  <div class="row">
    <small class="muted footnote">
      <span class="screen-only">"Choose a row to see how it's worked out. "</span>
      if @estate.report.left_by_rounding is some(left) and left > 0 {
        "Amounts are rounded down, which leaves {wording.money(@estate, left)} over. "
      }
      "This divides the estate among descendants only. A will, a spouse or local law may change who inherits."
    </small>
    <button class="ghost end" on.click={Window.print()}><Icon name={icons.printer}/>"Print"</button>
  </div>
  if lineage.find(@estate, person) is some(explained) {
    <ShareDialog estate={@estate} person={explained} on.close={router.return_to("/estates/{id}")}/>
  }
}

view OverpaidWarning(estate: ShownEstate, statement: ShownStatement) {
  live amount = wording.money(estate, statement.totals.overpaid)
  live overpaid = statement.rows.filter(row => row.figures.overpaid > 0)

  <div class="alert danger row overpaid">
    <b>
      match @overpaid {
        [only] => "{only.name} is overpaid by {@amount}."
        else => "{@overpaid.size} people are overpaid, by {@amount} in all."
      }
    </b>
    <a class="end screen-only" href="/estates/{estate.id}/payments">"See the account"</a>
  </div>
}

view Total(estate: ShownEstate, label: Str, portion: Portion) {
  <div>
    <dt>{label}</dt>
    if portion.fraction == "0" {
      <dd class="fraction muted">"None"</dd>
    } else {
      <dd class="fraction">{wording.short_fraction(portion.fraction)}</dd>
      if portion.amount is some(amount) { <dd>{wording.money(estate, amount)}</dd> }
    }
  </div>
}

// The table says all that this does, so screen readers skip it.
view ShareBar(estate: ShownEstate) {
  <div class="bar" aria-hidden="true">
    for person in lineage.recipients(estate) {
      portion = person.portion else continue
      <div
        class="part part-{person.standing.name}"
        style.width="{portion.percent}%"
        data-tip="{wording.recipient(person)}: {wording.part_of_estate(portion.fraction)}"
      >
        <b class="fraction">{wording.short_fraction(portion.fraction)}</b>
        <span>{wording.recipient(person)}</span>
      </div>
    }
  </div>
}

view ShareDialog(estate: ShownEstate, person: ShownPerson, on.close) {
  <dialog.Dialog aria-label="How this share is worked out" on.close={on.close()}>
    <div class="stack">
      <hgroup>
        <p class="eyebrow">{wording.kinship(estate, person)}</p>
        <h2>{wording.recipient(person)}</h2>
      </hgroup>
      <Explanation estate={estate} person={person}/>
      <div class="row"><button class="end" on.click={on.close()}>"Close"</button></div>
    </div>
  </dialog.Dialog>
}
