// The ways to type each of these read the same, and no two of them do.
const signs: List<List<Text>> = [
  ["e", "E"],
  ["ë", "Ë", "e\u{308}", "e\u{200d}\u{308}"],
  ["i", "I", "İ", "ı", "I\u{307}", "i\u{307}"],
  ["í", "Í", "ı\u{301}", "İ\u{301}"],
  ["ị", "Ị", "İ\u{323}"],
  ["ż", "Ż", "z\u{307}"],
  ["z"],
  ["2"],
  ["o'n", "o’n", "o‘n", "o\u{2bc}n", "o´n", "o`n", "o′n", "o‛n", "o＇n", "o\u{2bb}n", "o\u{5f3}n"],
  [
    "a-b",
    "a\u{2010}b",
    "a\u{2011}b",
    "a–b",
    "a−b",
    "a－b",
    "a\u{2015}b",
    "a\u{5be}b",
    "a\u{fe63}b",
  ],
  ["a b", "a  b", "a\u{a0}b", "a\tb", "a \u{200b} b", "a\u{3000}b", "a\u{2800}b"],
  ["ab", "a\u{ad}b", "a\u{200b}b", "a\u{0}b", "a\u{3164}b"],
]

const margins: List<Text> = ["", " ", "\u{200e}", " \u{202c}"]

pub data Stroke { sign: u8, way: u8 }
pub type Strokes = List<Stroke> where 1 <= it.size <= 4

pub fn typed(strokes: [Stroke], variation: Int) -> Text {
  margin = margins[variation % margins.size]
  parts = strokes.map(stroke => {
    ways = signs[stroke.sign % signs.size]
    Text(ways[(stroke.way + variation) % ways.size])
  })

  "{margin}{parts.join("")}{margin}"
}

pub fn reading(strokes: [Stroke]) -> List<Int> { strokes.map(stroke => stroke.sign % signs.size) }

test "two ways of typing read the same exactly when they're of one sign" {
  for sign, ways in signs {
    for other_sign, other_ways in signs {
      for way in ways {
        for other in other_ways {
          expect (as_read(way) == as_read(other)) == (sign == other_sign)
        }
      }
    }
  }
}

test "every character reads as its capital, its small letter and its parts do" {
  set_time_limit(2m)

  // The characters after these have no capitals.
  for code in 0..0x1_f000 {
    text: Text = "a{Char.of(code) else continue}b"
    key = as_read(text)
    for other in [unicode.upper(text), unicode.lower(text), unicode.nfd(text), copy key] {
      expect as_read(other) == key
    }
  }
}
