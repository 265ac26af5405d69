// A family tree, and the changes that an executor can make to it.
import calls
import ../share/direction { direction_safe }
import ./naming

// These keep one estate from filling the server. Real families are far smaller.
pub const max_people = 500
pub const max_generations = 20

// A form shows the message that follows each `where`. naming.stet has more rules for a new name.
pub type Name = Text
  where not it.is_blank() and it.char_count() <= 100, "Enter a name of up to 100 characters."

pub type Note = Text where it.char_count() <= 500, "Keep the note to 500 characters."

pub type Status = living | dead | unknown

pub data Details { name: Name, status: Status, note: Note = "" }

// Children count only while their parent is dead. Otherwise they're *set aside*: nothing shows or
// changes them, but they're kept, so that a wrong status can be put right with nothing lost.
pub data Person {
  id: Int,
  details: Details,
  children: List<Person> = [],
  are_children_confirmed: Bool = false,  // The executor has said that there are no others.
}

pub fn Person.is_living(self) -> Bool { @details.status == :living }
pub fn Person.is_dead(self) -> Bool { @details.status == :dead }

pub fn Person.has_open_question(self) -> Bool {
  @details.status == :unknown or (@is_dead() and not @are_children_confirmed)
}

// This includes those who are set aside.
pub fn Person.descendant_count(self) -> Int { @children.sum(child => 1 + child.descendant_count()) }

pub data Located { name: Name, status: Status, parent_id: Int?, is_set_aside: Bool }

// Returns this person and their descendants by id, including those who are set aside.
pub fn Person.everyone(self) -> Map<Int, Located> {
  var found = Map<Int, Located>()
  @add_branch_to(edit found, none, false)
  found
}

fn Person.add_branch_to(self, edit found: Map<Int, Located>, parent_id: Int?, is_set_aside: Bool) {
  found[@id] = Located { name: @details.name, status: @details.status, parent_id, is_set_aside }
  for child in @children {
    child.add_branch_to(edit found, @id, is_set_aside or not @is_dead())
  }
}

// Whether all that was known in `earlier` still stands in `later`. An answer keeps the facts, and a
// correction doesn't. Those who are set aside are facts too, since an answer may bring them back.
pub spec fn keeps_facts(earlier: Person, later: Person) -> Bool {
  if later.id != earlier.id { return false }
  status = earlier.details.status
  if status != :unknown and later.details.status != status { return false }
  keeps_list = if status == :dead and earlier.are_children_confirmed {
    later.are_children_confirmed and later.children.size == earlier.children.size
  } else {
    later.children.size >= earlier.children.size
  }

  keeps_list and every i, child in earlier.children { keeps_facts(child, later.children[i]) }
}

pub proof fn keeps_own_facts(person: Person) {
  claim keeps_facts(person, person) and every child in person.children { keeps_facts(child, child) }

  prove every child in person.children { keeps_facts(child, child) } by { keeps_own_facts(child) }
}

pub const deceased_id = 0

// An id is never used twice, so a screen that's out of date can't change the wrong person, and a
// share can be matched to its heir.
pub data Family { deceased: Person, last_id: Int = deceased_id }

// Each change below keeps this true, and state.stet proves it of every tree that's saved.
pub spec fn is_sound(tree: Family) -> Bool {
  tree.deceased.id == deceased_id
    and tree.deceased.is_dead()
    and every id: Int { id_count(tree.deceased, id) <= Int(id <= tree.last_id) }
}

pub fn Family.new(name: Name) -> Family {
  claim is_sound(result)

  Family { deceased: Person { id: deceased_id, details: Details { name, status: :dead } } }
}

pub fn Family.person(self, id: Int) -> Person {
  claim if succeeds { result.id == id }

  @deceased.descendant_at(@path_to(id))
}

pub fn Family.rename_deceased(edit self, name: Name) {
  claim if is_sound(old self) { is_sound(self) }
  claim keeps_facts(old @deceased, @deceased)

  proof keeps_own_facts(@deceased)
  @deceased.details.name = name
}

// Returns the child's id. Adding or removing a child reopens the list, so that a confirmed list is
// always one that the executor has seen whole.
pub fn Family.add_child(edit self, parent_id: Int, details: Details) -> Int {
  claim if is_sound(old self) { is_sound(self) }
  claim if fails { identical(self, old self) } else { self != old self }
  claim if succeeds and (old self).person(parent_id).has_open_question() {
    keeps_facts(old @deceased, @deceased)
  }

  claim if succeeds { result == @last_id and result > old @last_id }

  path = @path_to(parent_id)
  if path.size >= max_generations {
    fail calls.invalid("A tree can have up to {max_generations} generations of descendants.")
  }

  if @deceased.descendant_count() >= max_people {
    fail calls.invalid("A tree can have up to {max_people} descendants.")
  }

  id = @last_id + 1
  var parent = copy @deceased.descendant_at(path)
  proof keeps_own_facts(parent)
  parent.check_is_dead()
  naming.check_differs_from_siblings(details.name, id, parent)
  parent.children.push(Person { id, details })
  parent.are_children_confirmed = false
  @deceased.replace_at(path, parent)
  @last_id = id
  id
}

pub fn Family.set_children_confirmed(edit self, parent_id: Int, are_confirmed: Bool) {
  claim if is_sound(old self) { is_sound(self) }
  claim if fails { identical(self, old self) }
  claim if are_confirmed { keeps_facts(old @deceased, @deceased) }
  claim if succeeds and are_confirmed != (old self).person(parent_id).are_children_confirmed {
    self != old self
  }

  claim @last_id == old @last_id

  path = @path_to(parent_id)
  var parent = copy @deceased.descendant_at(path)
  proof keeps_own_facts(parent)
  parent.check_is_dead()
  parent.are_children_confirmed = are_confirmed
  @deceased.replace_at(path, parent)
}

// Someone who is marked as dead again may have had more children since, so their list is reopened.
pub fn Family.set_details(edit self, id: Int, details: Details) {
  claim if is_sound(old self) { is_sound(self) }
  claim if fails { identical(self, old self) }
  claim if succeeds {
    was = (old self).person(id).details.status
    if was == :unknown or was == details.status { keeps_facts(old @deceased, @deceased) }
  }

  claim if succeeds and details != (old self).person(id).details { self != old self }
  claim @last_id == old @last_id

  (parent_path, _) = @place_of_child(id)
  path = @path_to(id)
  var person = copy @deceased.descendant_at(path)
  parent = @deceased.descendant_at(parent_path)
  naming.check_differs_from_siblings(details.name, id, parent, saved: person.details.name)
  proof keeps_own_facts(person)
  if details.status != person.details.status { person.are_children_confirmed = false }
  person.details = details
  @deceased.replace_at(path, person)
}

// Their descendants go too.
pub fn Family.remove(edit self, id: Int) {
  claim if is_sound(old self) { is_sound(self) }
  claim if fails { identical(self, old self) } else { self != old self }
  claim @last_id == old @last_id

  (parent_path, position) = @place_of_child(id)
  var parent = copy @deceased.descendant_at(parent_path)
  _ = parent.children.remove(position)
  parent.are_children_confirmed = false
  @deceased.replace_at(parent_path, parent)
}

fn Person.check_is_dead(self) {
  if not @is_dead() {
    fail calls.invalid(
      "{direction_safe(@details.name)} isn't marked as dead, so their children aren't needed."
    )
  }
}

// ## Finding someone
// A *path* leads down from the deceased, and has a child's position for each generation.

fn Family.path_to(self, id: Int) -> List<Int> {
  @deceased.path_to(id) else fail calls.not_found("That person is no longer in the tree.")
}

// Returns the path to someone's parent, and their position among that parent's children.
fn Family.place_of_child(self, id: Int) -> (List<Int>, Int) {
  var path = @path_to(id)
  position =
    path.pop() else fail calls.invalid("To change whose estate this is, edit the estate's details.")

  (path, position)
}

fn Person.path_to(self, id: Int) -> List<Int>? {
  claim if result is some(path) { at_end_of(self, path).id == id }

  if @id == id { return List<Int>() }
  if not @is_dead() { return none }
  for position, child in @children {
    if child.path_to(id) is some(rest) { return [position] + rest }
  }

  none
}

spec fn at_end_of(head: Person, path: [Int]) -> Person {
  if path.size == 0 or not (0 <= path[0] < head.children.size) { return head }
  at_end_of(head.children[path[0]], path[1..])
}

fn Person.descendant_at(self, path: [Int]) -> read Person {
  from self

  claim result == at_end_of(self, path)

  [position, ..] = path else return self
  @children[position].descendant_at(path[1..])
}

fn Person.replace_at(edit self, path: [Int], take person: Person) {
  spec replaced = at_end_of(old self, path)
  claim if path.size == 0 { self == person } else { @id == old @id and @details == old @details }
  claim if person != replaced { self != old self }
  claim if keeps_facts(replaced, person) { keeps_facts(old self, self) }
  claim every id: Int {
    id_count(self, id) == id_count(old self, id) - id_count(replaced, id) + id_count(person, id)
  }

  proof keeps_own_facts(self)
  match path {
    [position, ..] => @children[position].replace_at(path[1..], person)
    else => self = person
  }
}

// ## Ids

// How many people in a branch have this id, including those who are set aside.
pub spec fn id_count(head: Person, id: Int) -> Int {
  claim result >= 0

  Int(head.id == id) + head.children.sum(child => id_count(child, id))
}

pub spec fn has_distinct_ids(head: Person) -> Bool {
  every id: Int { id_count(head, id) <= 1 }
}

pub fn Family.passes_inspection(self) -> Bool {
  claim result == is_sound(self)

  var counts = Map<Int, Int>()
  @deceased.count_ids(edit counts)
  @deceased.id == deceased_id
    and @deceased.is_dead()
    and counts.all((id, count) => count <= Int(id <= @last_id))
}

fn Person.count_ids(self, edit counts: Map<Int, Int>) {
  claim every id: Int {
    (counts.get(id) else 0) == ((old counts).get(id) else 0) + id_count(self, id)
  }

  counts.get_or_insert(@id, 0) += 1
  for done, child in @children {
    invariant every id: Int {
      (counts.get(id) else 0)
        == ((old counts).get(id) else 0)
          + Int(@id == id)
          + @children[..done].sum(it => id_count(it, id))
    }

    child.count_ids(edit counts)
  }
}
