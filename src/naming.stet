// The rules for a new name. They can't be rules of its type, or earlier data wouldn't open.
import calls
import unicode
import ../share/direction { direction_safe }
import ./family { Name, Person }
import ./spelling { as_read }

// An earlier release may have saved a name that these rules refuse. It stays, and mustn't stop any
// other change. So an edit passes the name that's `saved`, and the rules skip it if it's unchanged.
fn is_new(name: Str, saved: Str?) -> Bool { saved != name }

// This is the only rule for an account's name or a relative's, which are saved as they were typed.
pub fn check_shows(name: Name) {
  if as_read(name).is_empty() { fail calls.invalid("Enter a name.", field: "name") }
}

// Returns the name to save for someone in a tree, or refuses one that shows as nothing. A phone's
// keyboard often leaves a space after a word.
pub fn checked_and_trimmed(name: Name, saved: Str? = none) -> Name {
  if not is_new(name, saved) { return name }
  check_shows(name)
  Name.of(Text(unicode.trim(name))) else panic("a name that shows isn't blank")
}

// A child who was entered twice would take two shares.
pub fn check_differs_from_siblings(name: Name, child_id: Int, parent: Person, saved: Str? = none) {
  claim succeeds
    == (saved == name or every child in parent.children {
      child.id == child_id or as_read(child.details.name) != as_read(name)
    })

  if not is_new(name, saved) { return }
  key = as_read(name)
  if parent.children.any(child => child.id != child_id and as_read(child.details.name) == key) {
    advice = "If this is someone else, add a middle name or a year of birth."
    fail calls.invalid("{direction_safe(name)} is already listed. {advice}")
  }
}
