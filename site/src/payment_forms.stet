// The forms with which the executor records a payment, a repayment or a round.
import locale
import time
import widgets/dialog
import ../../src/books { AccountRow }
import ../../src/estates { ShownEstate }
import ../../src/ledger { Amount, Kind }
import ../../src/state { Reference }
import ./layout { Field }
import ./wording

pub data TypedEntry { amount: Amount, date: time.Date, reference: Reference }

pub view EntryDialog(
  estate: ShownEstate,
  row: AccountRow,
  kind: Kind,
  on.record: TypedEntry,
  on.close,
) {
  <dialog.Dialog aria-label="Record a {kind.name}" on.close={on.close()}>
    <form key={(row.person_id, kind.name)} on.submit={await on.record(form)}>
      <hgroup>
        if kind == :payment {
          <h2>"A payment to {row.name}"</h2>
          <p>"They are owed {wording.money(estate, row.figures.owed)}."</p>
        } else {
          <h2>"A repayment from {row.name}"</h2>
          <p>"They have been paid {wording.money(estate, row.figures.paid)}."</p>
        }
      </hgroup>
      <Field label="Amount" name="amount" inputmode="decimal" required autocomplete="off"/>
      <DateAndReference/>
      <footer>
        <button type="button" on.click={on.close()}>"Cancel"</button>
        <button class="primary">"Record the {kind.name}"</button>
      </footer>
    </form>
  </dialog.Dialog>
}

view DateAndReference() {
  var today = locale.local_date(Clock.now())

  <Field label="Date" name="date" type="date" value={@today} required/>
  <Field label="Reference (optional), which only you can read" name="reference" autocomplete="off"/>
}
