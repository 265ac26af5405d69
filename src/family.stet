// A family tree, and the changes that an executor can make to it.
import calls
import unicode

// These keep one estate from filling the server. Real families are far smaller.
pub const max_people = 500
pub const max_generations = 20

// A form shows the message that follows each `where`.
pub type Name = Text
  where not it.is_blank() and it.char_count() <= 100, "Enter a name of up to 100 characters."

// A phone's keyboard often leaves a space after a word.
pub fn trimmed(name: Name) -> Name {
  Name.of(Text(unicode.trim(name))) else fail calls.invalid("Enter a name.")
}

pub type Note = Text where it.char_count() <= 500, "Keep the note to 500 characters."

pub type Status = living | dead | unknown

pub data Details { name: Name, status: Status, note: Note = "" }

// Children count only while their parent is dead. Otherwise they're *set aside*: nothing shows or
// changes them, but they're kept, so that a wrong status can be put right with nothing lost.
pub data Person {
  id: Int,
  details: Details,
  children: List<Person> = [],
  are_children_confirmed: Bool = false,  // The executor has said that there are no others.
}

pub fn Person.is_living(self) -> Bool { @details.status == :living }
pub fn Person.is_dead(self) -> Bool { @details.status == :dead }

pub fn Person.has_open_question(self) -> Bool {
  @details.status == :unknown or (@is_dead() and not @are_children_confirmed)
}

// This includes those who are set aside.
pub fn Person.descendant_count(self) -> Int { @children.sum(child => 1 + child.descendant_count()) }

pub const deceased_id = 0

// An id is never used twice, so a screen that's out of date can't change the wrong person.
pub data Family { deceased: Person, last_id: Int = deceased_id }

pub fn Family.new(name: Name) -> Family {
  Family { deceased: Person { id: deceased_id, details: Details { name, status: :dead } } }
}

pub fn Family.person(self, id: Int) -> Person { @deceased.descendant_at(@path_to(id)) }

// Returns the child's id. Adding or removing a child reopens the list, so that a confirmed list is
// always one that the executor has seen whole.
pub fn Family.add_child(edit self, parent_id: Int, details: Details) -> Int {
  path = @path_to(parent_id)
  if path.size >= max_generations {
    fail calls.invalid("A tree can have up to {max_generations} generations of descendants.")
  }

  if @deceased.descendant_count() >= max_people {
    fail calls.invalid("A tree can have up to {max_people} descendants.")
  }

  id = @last_id + 1
  @deceased.change_at(path, parent => {
    parent.check_is_dead()
    parent.check_name_is_free(details.name, id)
    parent.children.push(Person { id, details })
    parent.are_children_confirmed = false
  })

  @last_id = id
  id
}

pub fn Family.set_children_confirmed(edit self, parent_id: Int, are_confirmed: Bool) {
  path = @path_to(parent_id)
  @deceased.change_at(path, parent => {
    parent.check_is_dead()
    parent.are_children_confirmed = are_confirmed
  })
}

// Someone who is marked as dead again may have had more children since, so their list is reopened.
pub fn Family.set_details(edit self, id: Int, details: Details) {
  (parent_path, position) = @place_of_child(id)
  @deceased.change_at(parent_path, parent => {
    parent.check_name_is_free(details.name, id)
    edit child = parent.children[position]
    if details.status != child.details.status { child.are_children_confirmed = false }
    child.details = details
  })
}

// Their descendants go too.
pub fn Family.remove(edit self, id: Int) {
  (parent_path, position) = @place_of_child(id)
  @deceased.change_at(parent_path, parent => {
    _ = parent.children.remove(position)
    parent.are_children_confirmed = false
  })
}

fn Person.check_is_dead(self) {
  if not @is_dead() {
    fail calls.invalid("{@details.name} isn't marked as dead, so their children aren't needed.")
  }
}

// A child who was entered twice would take two shares.
fn Person.check_name_is_free(self, name: Str, child_id: Int) {
  key = unicode.name_key(name)
  if @children.any(child => child.id != child_id and unicode.name_key(child.details.name) == key) {
    advice = "If this is someone else, add a middle name or a year of birth."
    fail calls.invalid("{name} is already listed. {advice}")
  }
}

// ## Finding someone
// A *path* leads down from the deceased, and has a child's position for each generation.

fn Family.path_to(self, id: Int) -> List<Int> {
  @deceased.path_to(id) else fail calls.not_found("That person is no longer in the tree.")
}

// Returns the path to someone's parent, and their position among that parent's children.
fn Family.place_of_child(self, id: Int) -> (List<Int>, Int) {
  var path = @path_to(id)
  position =
    path.pop() else fail calls.invalid("To change whose estate this is, edit the estate's details.")

  (path, position)
}

fn Person.path_to(self, id: Int) -> List<Int>? {
  if @id == id { return List<Int>() }
  if not @is_dead() { return none }
  for position, child in @children {
    if child.path_to(id) is some(rest) { return [position] + rest }
  }

  none
}

fn Person.descendant_at(self, path: [Int]) -> Person {
  [position, ..] = path else return self
  @children[position].descendant_at(path[1..])
}

fn Person.change_at<E>(edit self, path: [Int], change: fn(edit Person) fails E) fails E {
  [position, ..] = path else return change(edit self)
  @children[position].change_at(path[1..], change)
}
