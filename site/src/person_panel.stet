// What's known about one person, and why their share is what it is.
import ../../src/estates { ShownEstate }
import ../../src/report { ShownPerson }
import ./answers { StatusBadge }
import ./corrections { EditAndRemove, ReopenButton }
import ./explanation { Explanation }
import ./wording

pub view PersonPanel(estate: ShownEstate, person: ShownPerson) {
  live is_descendant = person.generation > 0
  live has_confirmed_list = person.details.status == :dead and not person.has_open_question

  <aside id="person-panel" class="card stack" aria-label="About {wording.name_of(person)}">
    <hgroup>
      <p class="eyebrow">{wording.relation(person)}</p>
      <h2>{wording.name_of(person)}</h2>
    </hgroup>
    <div class="row">
      <StatusBadge status={person.details.status}/>
      if person.portion?.amount is some(amount) {
        <span class="amount end">{wording.money(estate, amount)}</span>
      }
    </div>
    if not person.details.note.is_blank() { <p class="note">{person.details.note}</p> }
    <Explanation estate={estate} person={person}/>
    if person.has_open_question {
      <a href="/estates/{estate.id}/questions?person={person.id}">
        "Open question: {wording.question(person)}"
      </a>
    }
    if estate.is_executor and (@is_descendant or @has_confirmed_list) {
      <div class="row corrections">
        if @is_descendant { <EditAndRemove estate={estate} person={person}/> }
        if @has_confirmed_list {
          <ReopenButton estate={estate} parent={person}/>
        }
      </div>
    }
  </aside>
}
