// The sample estate, whose family are the Hales.
import server/scenarios { TestClient }
import ../estates
import ../sample
import ./entries { paying, paying_round, repaying }
import ./users { joined }

// These are their ids, which the other helpers take. An id outlasts a new name or a removal.
pub const edith = id_of("Edith Hale")
pub const margaret = id_of("Margaret Okafor")
pub const robert = id_of("Robert Hale")
pub const anna = id_of("Anna Hale")
pub const david = id_of("David Hale")
pub const lily = id_of("Lily Hale")
pub const noah = id_of("Noah Hale")
pub const peter = id_of("Peter Hale")
pub const walter = id_of("Walter Hale")
pub const june = id_of("June Marsh")
pub const clara = id_of("Clara Marsh")

fn id_of(name: Str) -> Int {
  tree = sample.tree() catch _ { panic("the sample is a valid tree") }
  for id, person in tree.deceased.everyone() {
    if person.name == name { return id }
  }

  panic("not in the sample")
}

// Returns Ann, and the id of a sample estate whose executor she is.
pub fn ann_with_sample() -> (TestClient, Text) {
  ann = joined("ann")
  id = ann.send(Server.estates.open_sample())
  (ann, id)
}

// Three of the six are a round's, which pays Anna, Lily and Noah.
pub fn ann_with_six_entries() -> (TestClient, Text) {
  (ann, id) = ann_with_sample()
  ann.send(paying(ann, id, margaret, 100_000.00, reference: "cheque 4417"))
  ann.send(paying(ann, id, lily, 5_000.00, reference: "cheque 4418"))
  ann.send(paying_round(ann, id, 50, reference: "December transfer"))
  ann.send(repaying(ann, id, lily, 500.00, reference: "Refund 12"))
  (ann, id)
}
