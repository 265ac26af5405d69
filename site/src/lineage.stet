// Finds people in the server's report, which lists a tree with each parent before their children.
import ../../src/estates { ShownEstate }
import ../../src/report { ShownPerson }

pub fn find(estate: ShownEstate, id: Int?) -> ShownPerson? {
  estate.report.people.first_where(it => it.id == id)
}

pub fn children(estate: ShownEstate, parent: ShownPerson) -> List<ShownPerson> {
  estate.report.people.filter(it => it.parent_id == parent.id)
}

pub fn open_questions(estate: ShownEstate) -> List<ShownPerson> {
  estate.report.people.filter(it => it.has_open_question)
}

// The number of ways in which a parent's share is split.
pub fn branch_count(estate: ShownEstate, parent: ShownPerson) -> Int {
  estate.report.people.count(it => it.parent_id == parent.id and it.standing != :drops_out)
}

// Returns everyone from the deceased down to this person.
pub fn line_to(estate: ShownEstate, person: ShownPerson) -> List<ShownPerson> {
  parent = find(estate, person.parent_id) else return [person]
  line_to(estate, parent) + [person]
}

// Returns the people at whom a share stops. Together they have the whole estate.
pub fn recipients(estate: ShownEstate) -> List<ShownPerson> {
  estate.report.people.filter(it => it.standing is :inherits | :held | :without_heir)
}
