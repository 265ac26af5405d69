// Finds people in the server's report, which lists a tree with each parent before their children.
import ../../src/estates { ShownEstate }
import ../../src/report { Entry }

pub fn find(estate: ShownEstate, id: Int?) -> Entry? {
  estate.report.people.first_where(entry => entry.id == id)
}

pub fn children(estate: ShownEstate, parent: Entry) -> List<Entry> {
  estate.report.people.filter(entry => entry.parent_id == parent.id)
}

pub fn open_questions(estate: ShownEstate) -> List<Entry> {
  estate.report.people.filter(entry => entry.has_open_question)
}

// The number of ways in which a parent's share is split.
pub fn branch_count(estate: ShownEstate, parent: Entry) -> Int {
  estate.report.people.count(entry => entry.parent_id == parent.id and entry.standing != :drops_out)
}

// Returns everyone from the deceased down to this person.
pub fn line_to(estate: ShownEstate, person: Entry) -> List<Entry> {
  parent = find(estate, person.parent_id) else return [person]
  line_to(estate, parent) + [person]
}

// Returns the people at whom a share stops. Together they have the whole estate.
pub fn recipients(estate: ShownEstate) -> List<Entry> {
  estate.report.people.filter(entry => entry.standing is :inherits | :held | :without_heir)
}
