// What's known about one person, and why their share is what it is.
import ../../src/estates { ShownEstate }
import ../../src/report { Entry }
import ./answers { StatusBadge }
import ./explanation { Explanation }
import ./wording

pub view PersonPanel(estate: ShownEstate, person: Entry) {
  <aside id="person-panel" class="card stack" aria-label="About {person.details.name}">
    <hgroup>
      <p class="eyebrow">{wording.relation(person)}</p>
      <h2>{person.details.name}</h2>
    </hgroup>
    <div class="row">
      <StatusBadge status={person.details.status}/>
      if person.portion?.amount is some(amount) {
        <span class="amount end">{wording.money(estate, amount)}</span>
      }
    </div>
    if not person.details.note.is_blank() { <p class="note">{person.details.note}</p> }
    <Explanation estate={estate} person={person}/>
    if person.has_open_question {
      <a href="/estates/{estate.id}/questions?person={person.id}">
        "Open question: {wording.question(person)}"
      </a>
    }
  </aside>
}
