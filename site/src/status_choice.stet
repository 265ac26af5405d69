// The choice of living, dead or unknown.
import ../../src/family { Status }
import ./wording

// The caller draws each radio button, since one form has a default and the other edits a draft.
pub view StatusChoice(radio: view(Status)) {
  <div class="choices" role="radiogroup" aria-label="Status">
    for status in Status.all {
      <label>radio(status) {wording.status(status)}</label>
    }
  </div>
}
