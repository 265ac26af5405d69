// The one rule for which texts read the same, both among siblings' names and in a search.
import unicode

// Leaves out what a reader wouldn't notice, or what depends on the keyboard that was used. Accents
// are kept, and a text that shows as nothing gives "".
pub fn as_read(text: Str) -> Text {
  var plain = "", is_after_space = false, is_on_i = false

  // Each accent comes after its letter here, and so does the dot of an İ.
  for letter in unicode.fold_full(unicode.nfd(text)).chars {
    if letter.is_space() or letter == blank_braille {
      is_after_space = true
    } else if not is_invisible(letter) and not (is_on_i and letter == dot_above) {
      if is_after_space and not plain.is_empty() { plain.add(" ") }
      usual = usual_form(letter)
      plain.push_char(usual)
      is_on_i = usual == 'i' or (is_on_i and unicode.mark_category(letter) is not none)
      is_after_space = false
    }
  }

  unicode.nfc(plain)
}

const blank_braille = '\u{2800}'
const dot_above = '\u{307}'

// Unicode doesn't call the last few ignorable, but a browser draws nothing for them.
fn is_invisible(letter: Char) -> Bool {
  unicode.is_default_ignorable(letter)
    or letter is '\u{0}'..='\u{1f}' | '\u{7f}'..='\u{9f}' | '\u{fff9}'..='\u{fffc}' | '\u{1d159}'
}

fn usual_form(letter: Char) -> Char {
  match letter {
    'ı' => 'i'

    // These rows are quotation marks, loose accents, primes, and letters that look like those.
    '‘' | '’' | '‛' | '\u{ff07}' | '\u{275b}' | '\u{275c}' => '\''
    '`' | '´' | '\u{ff40}' | '\u{2ca}' | '\u{2cb}' | '\u{384}' => '\''
    '\u{2032}' | '\u{2035}' | '\u{2b9}' | '\u{2c8}' => '\''
    '\u{2bb}'..='\u{2bf}' | '\u{a78c}' => '\''

    // These are the Armenian, Hebrew and Greek apostrophes.
    '\u{55a}' | '\u{5f3}' | '\u{1fbd}' | '\u{1fbf}' | '\u{1ffe}' => '\''

    // These are minus signs and a bullet, which Unicode doesn't count among its dashes.
    '\u{2212}' | '\u{2d7}' | '\u{207b}' | '\u{208b}' | '\u{2796}' | '\u{2043}' => '-'
    else => if unicode.category(letter) == :dash_punctuation { '-' } else { letter }
  }
}
