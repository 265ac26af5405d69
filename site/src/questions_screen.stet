// The interview. It shows one open question at a time, beside a list of them all.
import icons { Icon }
import ../../src/estates { ShownEstate }
import ../../src/report { ShownPerson }
import ./answers { ChildList, ChildrenAnswer, StatusAnswer }
import ./estate_header { EstateHeader }
import ./layout { EstateLayout }
import ./lineage
import ./wording

// Once the question about `person` is answered, the first one that's still open takes its place.
view QuestionsScreen(id: Text, person: Int? = none) at "/estates/{id}/questions" in EstateLayout {
  live estate = await Server.estates.show(id)
  live questions = lineage.open_questions(@estate)
  live current = @questions.get(@questions.find_where(it => it.id == person) else 0)

  <EstateHeader estate={@estate} current="Questions"/>
  <div tabindex="-1" class="interview">
    if @current is some(current) {
      <div class="with-aside">
        <Question estate={@estate} person={current} key={current.id}/>
        <QuestionList estate={@estate} current_id={current.id}/>
      </div>
    } else {
      <div class="empty">
        <Icon name={icons.circle_check}/>
        <h2>"There are no open questions"</h2>
        <p>"Every branch has been followed as far as the inheritance requires."</p>
        <a class="button primary" href="/estates/{id}">"See the shares"</a>
      </div>
    }
  </div>
}

view Question(estate: ShownEstate, person: ShownPerson) {
  <article class="card stack question">
    <hgroup aria-live="polite">
      <p class="eyebrow">{wording.kinship(estate, person)}</p>
      <h2>{wording.question(person)}</h2>
      <p class="stake">{wording.stake(estate, person)}</p>
    </hgroup>
    if not person.details.note.is_blank() { <p class="note">{person.details.note}</p> }
    if person.details.status == :dead { <ChildList estate={estate} parent={person}/> }
    if estate.is_executor {
      if person.details.status == :dead {
        <ChildrenAnswer estate={estate} parent={person}/>
      } else {
        <StatusAnswer estate={estate} person={person}/>
      }
    } else {
      <div>
        <a class="button primary" href="/estates/{estate.id}/tips?person={person.id}">
          "Tell the executor what you know"
        </a>
      </div>
    }
  </article>
}

view QuestionList(estate: ShownEstate, current_id: Int) {
  <aside>
    <h2 class="eyebrow">"Open questions"</h2>
    <ol class="questions">
      for person in lineage.open_questions(estate) {
        <li>
          <a
            href="/estates/{estate.id}/questions?person={person.id}"
            aria-label={wording.question(person)}
            aria-current={if person.id == current_id { "true" }}
          >
            <span>{wording.question(person)}</span>
            if person.portion is some(portion) {
              <span class="badge warning">{wording.short_fraction(portion.fraction)}</span>
            }
          </a>
        </li>
      }
    </ol>
  </aside>
}
