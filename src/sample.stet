// A made-up family to try the app on. It has every kind of branch.
import ./family { Details, Family, Name, Note, Status, deceased_id }

pub fn tree() -> Family {
  claim if succeeds { family.is_sound(result) }

  var hales = Family("Edith Hale")
  _ = add(edit hales, deceased_id, "Margaret Okafor", :living)

  robert = add(edit hales, deceased_id, "Robert Hale", :dead, "Died in 2019. Certificate on file.")
  _ = add(edit hales, robert, "Anna Hale", :living)
  david = add(edit hales, robert, "David Hale", :dead)
  _ = add(edit hales, david, "Lily Hale", :living, "A minor. Write to her mother.")
  _ = add(edit hales, david, "Noah Hale", :living)
  _ = add(edit hales, robert, "Peter Hale", :unknown, "Last heard from in Halifax, around 2011.")

  walter = add(edit hales, deceased_id, "Walter Hale", :dead, "Died in 1987, and never married.")

  june = add(edit hales, deceased_id, "June Marsh", :dead, "May have had a son before she married.")
  _ = add(edit hales, june, "Clara Marsh", :living)

  for id in [deceased_id, robert, david, walter] { hales.set_children_confirmed(id, true) }
  hales
}

fn add(edit hales: Family, parent_id: Int, name: Name, status: Status, note: Note = "") -> Int {
  hales.add_child(parent_id, Details { name, status, note })
}
