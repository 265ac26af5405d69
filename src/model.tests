// A slow, plain model of a family and its shares, written from SPEC.md and NOTES.md. It keeps a
// flat list and works upward from each person, and calls none of the code that it checks.
import ./family { Details, Name, Status }
import ./report { Money, Portion, Report, ShownPerson, Standing }
import ./shown_statement { Reason }

// A person's id is their position in the list.
data Row { parent: Int?, details: Details, is_confirmed: Bool = false, is_removed: Bool = false }

pub type Model {
  rows: List<Row> = [Row { parent: none, details: Details { name: "Edith", status: :dead } }],
}

pub fn Model.new() -> Model { Model {} }

pub fn Model.details(self, id: Int) -> Details { @rows[id].details }

fn Model.status(self, id: Int) -> Status { @rows[id].details.status }

fn Model.children(self, id: Int) -> List<Int> {
  List
    .filled_by(@rows.size, child => Int(child))
    .filter(child => @rows[child].parent == id and not @rows[child].is_removed)
}

// Returns this person, and their descendants who aren't set aside.
pub fn Model.shown(self, id: Int = 0) -> List<Int> {
  if @status(id) != :dead { return [id] }
  [id] + @children(id).flat_map(child => @shown(id: child))
}

pub fn Model.is_open(self, id: Int) -> Bool {
  if @status(id) == :dead { not @rows[id].is_confirmed } else { @status(id) == :unknown }
}

// ## Changes

pub type Change =
  | add(parent: Int, details: Details)
  | set_confirmed(parent: Int, is_confirmed: Bool)
  | set_details(id: Int, details: Details)
  | remove(id: Int)

pub fn Model.allows(self, change: Change) -> Bool {
  match change {
    :add(parent, details) => @has_list(parent) and @child_named(parent, details.name) is none
    :set_confirmed(parent, _) => @has_list(parent)
    :set_details(id, details) => @shown().has(id)
      and @rows[id].parent is some(parent)
      and (@child_named(parent, details.name) else id) == id
    :remove(id) => @shown().has(id) and id != 0
  }
}

fn Model.has_list(self, id: Int) -> Bool { @shown().has(id) and @status(id) == :dead }

fn Model.child_named(self, parent: Int, name: Name) -> Int? {
  @children(parent).first_where(id => @details(id).name.lower_ascii() == name.lower_ascii())
}

pub fn Model.apply(edit self, change: Change) {
  match change {
    :add(parent, details) => {
      @rows.push(Row { parent, details })
      @rows[parent].is_confirmed = false
    }
    :set_confirmed(parent, is_confirmed) => @rows[parent].is_confirmed = is_confirmed
    :set_details(id, details) => {
      if details.status != @status(id) { @rows[id].is_confirmed = false }
      @rows[id].details = details
    }
    :remove(id) => {
      parent = @rows[id].parent else never
      @rows[id].is_removed = true
      @rows[parent].is_confirmed = false
    }
  }
}

// ## Generated changes

// `found` is the status of a new child, or says that someone who was unknown is living.
pub data Answer { question: u8, found: Status? }

// With so few names, two children of one parent are often given the same one.
pub table Spelling | text: Name {
  tom              | "Tom"
  capitals         | "TOM"
  sue              | "Sue"
}

// Each number picks from everyone who was ever added, so some are removed or set aside.
pub type Step =
  | answer(Answer)
  | add(u8, Spelling, Status)
  | set_confirmed(u8, Bool)
  | set_status(u8, Status)
  | rename(u8, Spelling)
  | remove(u8)

pub fn Model.change_for(self, step: Step) -> Change {
  match step {
    :answer(answer) => @answering(answer) else :set_confirmed(0, true)
    :add(n, name, status) => :add(@pick(n), Details { name: name.text, status })
    :set_confirmed(n, is_confirmed) => :set_confirmed(@pick(n), is_confirmed)
    :set_status(n, status) => :set_details(@pick(n), Details { ..@details(@pick(n)), status })
    :rename(n, name) => :set_details(@pick(n), Details { ..@details(@pick(n)), name: name.text })
    :remove(n) => :remove(@pick(n))
  }
}

fn Model.pick(self, number: u8) -> Int { number % @rows.size }

// Returns none if no question is open.
pub fn Model.answering(self, answer: Answer) -> Change? {
  open = @shown().filter(id => @is_open(id))
  if open.is_empty() { return none }
  id = open[answer.question % open.size]
  match (@status(id), answer.found) {
    (:dead, some(status)) => :add(id, @new_child(status))
    (:dead, none) => :set_confirmed(id, true)
    (_, some(:living)) => :set_details(id, Details { ..@details(id), status: :living })
    else => :set_details(id, Details { ..@details(id), status: :dead })
  }
}

pub fn Model.new_child(self, status: Status) -> Details {
  Details { name: "Child {@rows.size}", status }
}

// ## Shares

// If `has_hope`, an open question may yet turn up a survivor. Someone who is set aside counts,
// since either they come back or an ancestor is living.
fn Model.survives(self, id: Int, has_hope: Bool) -> Bool {
  @branch(id).any(it => @status(it) == :living or (has_hope and @is_open(it)))
}

fn Model.branch(self, id: Int) -> List<Int> {
  [id] + @children(id).flat_map(child => @branch(child))
}

fn Model.one_in(self, id: Int, has_hope: Bool = true) -> Int? {
  parent = @rows[id].parent else return 1
  if not @survives(id, has_hope) or (has_hope and @is_open(parent)) { return none }
  branch_count = @children(parent).count(child => @survives(child, has_hope))
  (try @one_in(parent, has_hope: has_hope)) * branch_count
}

fn Model.standing(self, id: Int) -> Standing {
  if not @survives(id, true) {
    return if id == 0 { :without_heir } else { :drops_out }
  }

  if @one_in(id) is none { return :waiting }
  if @is_open(id) { return :held }
  if @status(id) == :living { :inherits } else { :passes_down }
}

fn Model.descendant_count(self, id: Int) -> Int {
  @children(id).size + @children(id).sum(child => @descendant_count(child))
}

fn Model.shown_person(self, id: Int, cents: Int) -> ShownPerson {
  var generation = 0, ancestor = id
  while @rows[ancestor].parent is some(parent) { (generation, ancestor) = (generation + 1, parent) }
  one_in = @one_in(id)
  best = if @status(id) == :living { @one_in(id, has_hope: false) } else { none }
  ShownPerson {
    id,
    parent_id: @rows[id].parent,
    generation,
    details: @details(id),
    has_open_question: @is_open(id),
    descendant_count: @descendant_count(id),
    standing: @standing(id),
    portion: one_in.map(it => portion([it], cents)),
    at_most: if best == one_in { none } else { best.map(it => portion([it], cents).fraction) },
  }
}

fn Model.total(self, standing: Standing, cents: Int) -> Portion {
  portion(@shown().filter(id => @standing(id) == standing).filter_map(id => @one_in(id)), cents)
}

pub fn Model.expect_report(self, shown: Report, cents: Int) {
  expect shown.people.map(person => person.id) == @shown()
  for person in shown.people { expect person == @shown_person(person.id, cents) }
  totals = [@total(:inherits, cents), @total(:held, cents), @total(:without_heir, cents)]
  expect [shown.inherited, shown.held, shown.without_heir] == totals
  expect shown.left_by_rounding?.units == cents - totals.sum(total => total.amount?.units else 0)
}

// Adds up one part in each of these numbers.
fn portion(denominators: [Int], cents: Int) -> Portion {
  var whole = 1
  for denominator in denominators { whole *= denominator / gcd(whole, denominator) }
  parts = denominators.sum(denominator => whole / denominator)
  (above, below) = (parts / gcd(parts, whole), whole / gcd(parts, whole))
  Portion {
    fraction: if below == 1 { "{above}" } else { "{above}/{below}" },
    percent: F64(100 * above) / F64(below),
    amount: Money.units(denominators.sum(denominator => cents / denominator)),
  }
}

fn gcd(a: Int, b: Int) -> Int {
  if b == 0 { a } else { gcd(b, a % b) }
}

// ## What the statement's model needs

// Returns everyone who was ever added.
pub fn Model.ids(self) -> List<Int> { List.filled_by(@rows.size, id => Int(id)) }

pub fn Model.reason(self, id: Int) -> Reason {
  if not @branch(0).has(id) { return :removed }
  if not @shown().has(id) { return :set_aside }
  if @status(id) == :dead { return :dead }
  if @status(id) == :unknown { return :unknown }
  if @standing(id) == :inherits { :inherits } else { :waiting }
}

pub fn Model.due(self, id: Int, cents: Int) -> Int {
  if @reason(id) == :inherits and @one_in(id) is some(one_in) { cents / one_in } else { 0 }
}

pub fn Model.held(self, cents: Int) -> Int { @total(:held, cents).amount?.units else 0 }
