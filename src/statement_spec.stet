// What a statement's figures mean, in cents, and what they guarantee. None of this runs:
// statement.stet and payments.stet are proved to follow it.
import ./family { Person, has_distinct_ids, keeps_facts }
import ./guarantees { parts_for, parts_kept }
import ./inheritance { Allotment, division }
import ./ledger { LedgerEntry }
import ./report { Money }
import ./statement { Figures }

pub spec fn net(entry: LedgerEntry) -> Int {
  match (entry.is_void, entry.kind) {
    (true, _) => 0
    (false, :payment) => entry.amount.units
    (false, :repayment) => -entry.amount.units
  }
}

pub spec fn paid(entries: [LedgerEntry], person_id: Int) -> Int {
  entries.sum(entry => if entry.person_id == person_id { net(entry) } else { 0 })
}

pub spec fn in_hand(value: Money, entries: [LedgerEntry]) -> Int { value.units - entries.sum(net) }

pub spec fn due(allotments: [Allotment], value: Money, person_id: Int) -> Int {
  claim if value >= 0 { result >= 0 }

  allotments.sum(it => if goes_to(it, person_id) { parts_kept(it, value.units) } else { 0 })
}

spec fn goes_to(share: Allotment, person_id: Int) -> Bool {
  share.person_id == person_id and share.outcome == :inherited
}

pub spec fn is_heir(allotments: [Allotment], person_id: Int) -> Bool {
  allotments.count(it => goes_to(it, person_id)) > 0
}

pub spec fn has_row(allotments: [Allotment], entries: [LedgerEntry], person_id: Int) -> Bool {
  is_heir(allotments, person_id) or paid(entries, person_id) != 0
}

pub spec fn held(allotments: [Allotment], value: Money) -> Int {
  parts_for(:held, allotments, value.units)
}

pub spec fn owed(
  allotments: [Allotment],
  value: Money,
  entries: [LedgerEntry],
  person_id: Int,
) -> Int {
  max(0, due(allotments, value, person_id) - paid(entries, person_id))
}

pub spec fn overpaid(
  allotments: [Allotment],
  value: Money,
  entries: [LedgerEntry],
  person_id: Int,
) -> Int {
  max(0, paid(entries, person_id) - due(allotments, value, person_id))
}

pub spec fn are_right(
  shown: Figures,
  allotments: [Allotment],
  value: Money,
  entries: [LedgerEntry],
  person_id: Int,
) -> Bool {
  shown.due.units == due(allotments, value, person_id)
    and shown.paid.units == paid(entries, person_id)
    and shown.owed.units == owed(allotments, value, entries, person_id)
    and shown.overpaid.units == overpaid(allotments, value, entries, person_id)
}

// ## An answer makes nobody overpaid, or more so

pub proof fn answers_overpay_nobody(
  earlier: Person,
  later: Person,
  value: Money,
  entries: [LedgerEntry],
  person_id: Int,
) {
  require keeps_facts(earlier, later) and has_distinct_ids(earlier) and value >= 0
  claim overpaid(division(later), value, entries, person_id)
    <= overpaid(division(earlier), value, entries, person_id)

  guarantees.keeping_facts_only_answers(earlier, later)
  guarantees.answers_lower_no_share(earlier, later)
  guarantees.nobody_has_two_shares(earlier)
  due_does_not_fall(division(earlier), division(later), value, person_id)
}

proof fn due_does_not_fall(earlier: [Allotment], later: [Allotment], value: Money, person_id: Int) {
  require guarantees.no_heir_loses(earlier, later) and value >= 0
  require earlier.all_distinct(it => it.person_id)
  claim due(earlier, value, person_id) <= due(later, value, person_id)

  if earlier.last() is some(last) {
    rest = earlier[..earlier.size - 1]
    if goes_to(last, person_id) {
      prove due(rest, value, person_id) == 0
      prove every it in later {
        if goes_to(it, person_id) { parts_kept(it, value.units) <= due(later, value, person_id) }
      }
    } else {
      due_does_not_fall(rest, later, value, person_id)
    }
  }
}
