// The sample estate, whose family are the Hales.
import server/scenarios { TestClient }
import ../estates
import ../payments
import ../report
import ../sample
import ./entries { day, paying }
import ./tree { seen_now }
import ./users { joined }

// Returns the id of someone in the sample.
pub fn id_of(name: Str) -> Int {
  people = report.of(sample.tree().deceased, none).people
  people.first_where(entry => entry.details.name == name)?.id else panic("not in the sample")
}

// Returns Ann, and the id of a sample estate whose executor she is.
pub fn ann_with_sample() -> (TestClient, Text) {
  ann = joined("ann")
  id = ann.send(Server.estates.open_sample())
  (ann, id)
}

// Three of the six are a round's, which pays Anna, Lily and Noah.
pub fn ann_with_six_entries() -> (TestClient, Text) {
  (ann, id) = ann_with_sample()
  ann.send(paying(ann, id, "Margaret Okafor", 100_000.00, reference: "cheque 4417"))
  ann.send(paying(ann, id, "Lily Hale", 5_000.00, reference: "cheque 4418"))
  ann.send(Server.payments.pay_round(id, seen_now(ann, id), 50, day(), "December transfer"))
  lily = id_of("Lily Hale")
  ann.send(Server.payments.repay(id, seen_now(ann, id), lily, 500.00, day(), "Refund 12"))
  (ann, id)
}
