// The one rule for which texts read the same, both among siblings' names and in a search.
import unicode

// Leaves out what a reader wouldn't notice, or what depends on the keyboard that was used.
pub fn as_read(text: Str) -> Text {
  var plain = ""
  for letter in text.chars {
    match letter {
      '‘' | '’' | '\u{2bc}' => plain.add("'")
      '\u{2010}'..='\u{2014}' => plain.add("-")
      else => if not unicode.is_default_ignorable(letter) { plain.push_char(letter) }
    }
  }

  unicode.name_key(unicode.words(plain).join(" "))
}
