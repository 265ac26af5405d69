// Finds people in the server's report, which lists a tree with each parent before their children.
import ../../src/estates { ShownEstate }
import ../../src/report { Entry }

pub fn find(estate: ShownEstate, id: Int?) -> Entry? {
  estate.report.people.first_where(entry => entry.id == id)
}

pub fn children(estate: ShownEstate, parent: Entry) -> List<Entry> {
  estate.report.people.filter(entry => entry.parent_id == parent.id)
}

pub fn open_questions(estate: ShownEstate) -> List<Entry> {
  estate.report.people.filter(entry => entry.has_open_question)
}
