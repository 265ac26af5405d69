// The forms with which the executor records a payment, a repayment or a round.
import calls
import locale
import time
import widgets/dialog
import ../../src/estates { ShownEstate }
import ../../src/ledger { Amount, Kind }
import ../../src/payments { RoundPreview }
import ../../src/shown_statement { ShownStatement, StatementRow }
import ../../src/state { Reference }
import ../../src/statement { Percent }
import ./layout { Field }
import ./payment_warnings { PaymentWarnings }
import ./wording

pub data TypedEntry { amount: Amount, date: time.Date, reference: Reference }

pub view EntryDialog(
  estate: ShownEstate,
  statement: ShownStatement,
  row: StatementRow,
  kind: Kind,
  on.record: TypedEntry,
  on.close,
) {
  <dialog.Dialog aria-label="Record a {kind.name}" on.close={on.close()}>
    // allow(unchecked-edit): this only adds an entry, and suggests today's date.
    <form key={(row.person_id, kind.name)} on.submit={await on.record(form)}>
      <hgroup>
        if kind == :payment {
          <h2>"A payment to {row.name}"</h2>
          <p>"They are owed {wording.money(estate, row.figures.owed)}."</p>
        } else {
          <h2>"A repayment from {row.name}"</h2>
          <p>"They have been paid {wording.money(estate, row.figures.paid)}."</p>
        }
      </hgroup>
      if kind == :payment {
        <PaymentWarnings estate={estate} statement={statement} payee_ids={[row.person_id]}/>
      }
      <Field label="Amount" name="amount" inputmode="decimal" required autocomplete="off"/>
      <DateAndReference/>
      <footer>
        <button type="button" on.click={on.close()}>"Cancel"</button>
        <button class="primary">"Record the {kind.name}"</button>
      </footer>
    </form>
  </dialog.Dialog>
}

pub view RoundForm(estate: ShownEstate, statement: ShownStatement) {
  var preview: RoundPreview? = none

  fn show(percent: Percent) {
    @preview = await Server.payments.preview_round(estate.id, percent)
  }

  fn record(date: time.Date, reference: Reference) {
    shown = copy @preview else return

    // allow(unchecked-edit): this is the revision of the payments that she's been shown.
    seen = calls.Seen.of(shown.revision)
    await Server.payments.pay_round(estate.id, seen, shown.percent, date, reference) catch refusal {
      // She's told that the estate has changed, and is shown the payments as they now stand.
      if refusal.code == "changed_elsewhere" { await show(shown.percent) }
      fail refusal
    }

    @preview = none
  }

  <form class="round" on.submit={await show(form)}>
    <div>
      <label>
        "Pay every heir up to"
        <input
          name="percent"
          aria-label="Percentage of their Due"
          inputmode="numeric"
          required
          autocomplete="off"
        />
        "% of their Due"
      </label>
    </div>
    <button class="primary">"Preview the round"</button>
  </form>
  if @preview is some(preview) {
    <dialog.Dialog aria-label="Record a round" on.close={@preview = none}>
      // allow(unchecked-edit): this only adds entries, and suggests today's date.
      <form on.submit={await record(form)}>
        <hgroup>
          <h2>"A round of {preview.percent}%"</h2>
          <p>
            "{preview.payouts.size.with_noun("payment", "payments")}, "
            "{wording.money(estate, preview.total)} in all"
          </p>
        </hgroup>
        // The estate may have changed since the screen was loaded, or since the preview was.
        <PaymentWarnings
          estate={estate}
          statement={
            if statement.revision > preview.revision { statement } else { preview.account }
          }
          payee_ids={preview.payouts.map(payout => payout.person_id)}
        />
        <ul class="list payouts" tabindex="0" aria-label="The round's payments">
          for payout in preview.payouts {
            <li>
              <div>
                <b>{payout.name}</b>
                <small>{wording.kinship_if_in_tree(estate, payout.person_id)}</small>
              </div>
              <span class="number">{wording.money(estate, payout.amount)}</span>
            </li>
          }
        </ul>
        <DateAndReference/>
        <footer>
          <button type="button" on.click={@preview = none}>"Cancel"</button>
          <button class="primary">"Record the round"</button>
        </footer>
      </form>
    </dialog.Dialog>
  }
}

view DateAndReference() {
  var today = locale.local_date(Clock.now())

  <Field label="Date" name="date" type="date" value={@today} required/>
  <Field label="Reference (optional), which only you can read" name="reference" autocomplete="off"/>
}
