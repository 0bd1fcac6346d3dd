// A template's spaces and line ends, and the punctuation that decides where a space belongs.
import unicode

// Unicode doesn't count the spaces that have no width as white space.
pub fn is_gap(char: Char) -> Bool { char.is_space() or unicode.is_default_ignorable(char) }

// Makes every line end with LF.
pub fn with_plain_line_ends(text: Str) -> Text {
  var plain = text.replace("\r\n", "\n")
  for ending in ["\r", "\x0b", "\u{85}", "\u{2028}", "\u{2029}"] {
    plain = plain.replace(ending, "\n")
  }

  plain
}

// Whether a point that comes before this character is part of a word, as in ".5%" or ".{rate}%".
pub fn continues_point(next: Char?) -> Bool {
  next is some(char) and (unicode.is_letter(char) or unicode.is_digit(char) or char == '{')
}
