// Keeps a name from turning the words and amounts around it. Names are saved as they were typed,
// and are made safe when they're shown.

// A reply's type for a name, or for an event that has one. It's sent as it was saved, and is made
// safe wherever it's put in markup or in a string, so that no screen has to remember to.
pub type DirectionSafe = distinct Text

DirectionSafe is Shown {
  fn text(self) -> Text { direction_safe(Str(self)) }
}

// Leaves out the marks that set the direction of all that follows them. Hebrew and Arabic need
// none of those, but would draw in a number or a name that came next, so they get a left-to-right
// mark at their end.
pub fn direction_safe(text: Str) -> Text {
  var shown = "", needs_mark = false
  for letter in text.chars {
    if letter is '\u{202a}'..='\u{202e}' | '\u{2066}'..='\u{2069}' { continue }
    if is_right_to_left(letter) { needs_mark = true }
    shown.push_char(letter)
  }

  if needs_mark { shown.add("\u{200e}") }
  shown
}

// These are the right-to-left mark, and the blocks that Unicode keeps for such alphabets.
fn is_right_to_left(letter: Char) -> Bool {
  letter is '\u{200f}' | '\u{590}'..='\u{8ff}' | '\u{fb1d}'..='\u{fdff}' | '\u{fe70}'..='\u{fefe}'
    | '\u{10800}'..='\u{10fff}' | '\u{1e800}'..='\u{1efff}'
}

expect direction_safe("\u{202e}Zoë\u{2067}") == "Zoë"
expect direction_safe("שרה לוי") == "שרה לוי\u{200e}"
expect "{DirectionSafe("Zoë\u{202e}")} is paid" == "Zoë is paid"
