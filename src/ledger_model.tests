// A slow, plain model of an estate's statement, written from README.md and NOTES.md. It counts in
// cents, and calls none of the code that it checks.
import calls { Seen }
import server/scenarios { TestClient, kill, start }
import ../share/direction { DirectionSafe }
import ./books
import ./estates { EstateDetails }
import ./family { Details, Status }
import ./helpers/entries { paying, paying_round, repaying, statement_in, voiding }
import ./helpers/tree { is_accepted, seen_now, set_value }
import ./helpers/users { joined }
import ./ledger { Amount }
import ./main { play }
import ./model { Change, Model, Step }
import ./payments
import ./report { Money }
import ./shown_statement { StatementRow }
import ./state { Reference, Value }
import ./statement { Figures, Percent }

// A repayment's `cents` are below zero.
data Line { person: Int, cents: Int, reference: Text, is_void: Bool = false }

data Books { tree: Model = Model(), value: Int = 100_001, lines: List<Line> = [] }

fn Books.due(self, person: Int) -> Int { @tree.due(person, @value) }

fn Books.paid(self, person: Int) -> Int {
  @lines.filter(line => line.person == person and not line.is_void).sum(line => line.cents)
}

fn Books.owed(self, person: Int) -> Int { max(0, @due(person) - @paid(person)) }
fn Books.overpaid(self, person: Int) -> Int { max(0, @paid(person) - @due(person)) }
fn Books.in_hand(self) -> Int { @value - @tree.ids().sum(person => @paid(person)) }

// The model pays everyone all that they're owed, and sees how much of what's held is then missing.
fn Books.shortfall(self) -> Int {
  settled = Books { ..self, lines: @lines + @round(100) }
  max(0, @tree.held(@value) - settled.in_hand())
}

fn Books.paid_forebears(self, person: Int) -> List<Int> {
  if @tree.reason(person) != :inherits { return [] }

  // Ids are given out in order, so the eldest comes first.
  @with_rows().filter(it => @tree.reason(it) == :dead and @tree.shown(id: it).has(person))
}

fn Books.with_rows(self) -> List<Int> {
  @tree.ids().filter(person => @tree.reason(person) == :inherits or @paid(person) != 0)
}

fn Books.figures(self, people: [Int]) -> Figures {
  Figures {
    due: Money.units(people.sum(person => @due(person))),
    paid: Money.units(people.sum(person => @paid(person))),
    owed: Money.units(people.sum(person => @owed(person))),
    overpaid: Money.units(people.sum(person => @overpaid(person))),
  }
}

// The model makes each change and then looks for harm. It returns none for one that's refused.
fn Books.adding(self, added: [Line]) -> Books? {
  next = Books { ..self, lines: @lines + added }
  is_harmless = added.all(line => if line.cents > 0 {
    next.overpaid(line.person) == 0 and next.in_hand() >= @tree.held(@value)
  } else {
    next.paid(line.person) >= 0
  })

  if is_harmless and not added.is_empty() { next } else { none }
}

fn Books.voiding(self, position: Int) -> Books? {
  person = (try @lines.get(position)).person
  var next = copy self
  next.lines[position].is_void = true
  if next.paid(person) >= 0 { next } else { none }
}

// A round pays in the tree's order, as the statement lists its heirs.
fn Books.round(self, percent: Int) -> List<Line> {
  @tree.shown()
    .map(person => Line {
      person,
      cents: @due(person) * percent / 100 - @paid(person),
      reference: "Round",
    })
    .filter(line => line.cents > 0)
}

fn Books.expect_shown(self, reader: TestClient, id: Str) {
  (shown, report) = (statement_in(reader, id), reader.send(Server.estates.show(id)).report)
  expect shown.rows.sorted_by(row => row.person_id) == @with_rows().map(person => StatementRow {
    person_id: person,
    name: DirectionSafe(@tree.details(person).name),
    reason: @tree.reason(person),
    figures: @figures([person]),
    paid_forebears: @paid_forebears(person),
  })

  expect shown.totals == @figures(@with_rows())
  expect shown.in_hand.units == @in_hand() and shown.held.units == @tree.held(@value)
  expect shown.shortfall.units == @shortfall()

  // Unless she's warned, everyone can be paid in full.
  if shown.shortfall == 0 and shown.totals.owed > 0 {
    expect reader.send(Server.payments.preview_round(id, 100)).total == shown.totals.owed
  }

  @tree.expect_report(report, @value)
  rest = (report.without_heir.amount else 0) + (report.left_by_rounding else 0)
  expect shown.in_hand + shown.totals.overpaid == shown.totals.owed + shown.held + rest

  listed = reader.send(Server.books.entries(id, true)).newest
  expect listed.size == @lines.size
  for at, line in @lines.reversed() {
    entry = listed[at].entry
    cents = if entry.kind == :payment { entry.amount.units } else { -entry.amount.units }
    reference = listed[at].reference else panic("the executor is sent every reference")
    expect Line { person: entry.person_id, cents, reference, is_void: entry.is_void } == line
    expect Str(listed[at].name) == @tree.details(line.person).name
  }

  for search in [" CHILD ", "d 3", "1", "round", "A"] { @expect_found(reader, id, search) }
}

// The model's names and references are all in ASCII.
fn Books.expect_found(self, executor: TestClient, id: Str, search: Str) {
  var positions = List<Int>(), total = 0
  for position, line in reverse @lines {
    texts: List<Text> = [@tree.details(line.person).name, line.reference]
    if texts.any(text => text.lower_ascii().contains(search.trim().lower_ascii())) {
      positions.push(position)
      if not line.is_void { total += line.cents }
    }
  }

  shown = executor.send(Server.books.entries(id, true, "{search}"))
  expect shown.newest.map(it => it.position) == positions and shown.total == Money.units(total)
}

// ## Generated changes

// Amounts are chosen by a limit, since a random one would hardly ever be at it.
type Reach = a_third | all | a_cent_more

fn cents_for(reach: Reach, limit: Int) -> Int {
  max(1, match reach {
    :a_third => limit / 3
    :all => limit
    :a_cent_more => limit + 1
  })
}

type Move =
  | pay(u8, Reach)
  | pay_what_is_spare(u8, Reach)
  | repay(u8, Reach)
  | round(Percent)
  | void(u8)
  | revalue(u16)
  | correct(Step)
  | add_heir
  | leave_a_child(u8)

fn Books.pick(self, number: u8) -> Int {
  people = @with_rows() + @with_rows() + @tree.ids()
  people[number % people.size]
}

// The real server and a model, which are given the same changes.
data Twins { executor: TestClient, id: Text, model: Books = Books {} }

fn Twins.make(edit self, move: Move) {
  seen = seen_now(@executor, @id)
  match move {
    :pay(n, reach) => @enter(seen, n, cents_for(reach, @model.owed(@model.pick(n))))
    :pay_what_is_spare(n, reach) =>
      @enter(seen, n, cents_for(reach, @model.in_hand() - @model.tree.held(@model.value)))
    :repay(n, reach) => @enter(seen, n, -cents_for(reach, @model.paid(@model.pick(n))))
    :round(percent) => {
      reply = @executor.post_call(paying_round(@executor, @id, percent, reference: "Round"))
      @follow(seen, reply.status(), @model.adding(@model.round(percent)))
    }
    :void(n) => {
      position = n % (@model.lines.size + 1)
      reply = @executor.post_call(voiding(@executor, @id, position))
      @follow(seen, reply.status(), @model.voiding(position))
    }
    :revalue(n) => {
      @model.value = 1 + 3 * Int(n)
      set_value(@executor, @id, Value.of(Money.units(@model.value)))
    }
    :correct(step) => {
      before = copy @model
      @change_tree(@model.tree.change_for(step))
      if step is :answer(_) {
        expect before.tree.ids().all(person => @model.overpaid(person) <= before.overpaid(person))
      }
    }
    :add_heir => {
      @change_tree(:add(0, @model.tree.new_child(:living)))
      @change_tree(:set_confirmed(0, true))
    }
    :leave_a_child(n) => {
      parent = @model.pick(n)
      @change_tree(:set_details(parent, Details { ..@model.tree.details(parent), status: :dead }))
      @change_tree(:add(parent, @model.tree.new_child(:living)))
      @change_tree(:set_confirmed(parent, true))
    }
  }
}

fn Twins.enter(edit self, seen: Seen<Int>, number: u8, cents: Int) {
  person = @model.pick(number)
  amount = Amount.of(Money.units(cents.abs())) else panic("not an amount")
  reference: Reference = "Cheque {@model.lines.size}"
  reply = if cents > 0 {
    @executor.post_call(paying(@executor, @id, person, amount, reference: reference))
  } else {
    @executor.post_call(repaying(@executor, @id, person, amount, reference: reference))
  }

  @follow(seen, reply.status(), @model.adding([Line { person, cents, reference }]))
}

fn Twins.follow(edit self, seen: Seen<Int>, status: Int, expected: Books?) {
  expect status < 500 and (status == 200) == (expected is not none)
  next = expected else copy @model
  expect seen_now(@executor, @id).value == seen.value + Int(next != @model)
  @model = next
}

fn Twins.change_tree(edit self, change: Change) {
  expect is_accepted(@executor, @id, @model.tree, change) == @model.tree.allows(change)
  if @model.tree.allows(change) { @model.tree.apply(change) }
}

type Moves = List<Move> where 8 <= it.size <= 24

test "the account is the model's, through any payments and corrections" (moves: Moves)
    with scenarios {
  set_time_limit(5m)
  play(() => {
    ann = joined("ann")
    id = ann.send(Server.estates.open(EstateDetails { name: "Edith", value: 1_000.01 }))
    var twins = Twins { executor: copy ann, id: copy id }
    for (parent, status) in [
      (0, Status.living),
      (0, :dead),
      (2, :living),
      (2, :living),
      (2, :unknown),
    ] {
      twins.change_tree(:add(parent, twins.model.tree.new_child(status)))
    }

    for parent in [0, 2] { twins.change_tree(:set_confirmed(parent, true)) }
    for move in moves {
      twins.make(move)
      twins.model.expect_shown(ann, id)
    }

    kill()
    start([])
    twins.model.expect_shown(ann, id)
  })
}
