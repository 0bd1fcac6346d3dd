// A template's spaces and line ends, and the punctuation that decides where a space belongs.
import unicode

// The most bytes that three characters take.
const three_chars = 12

// Unicode doesn't count the spaces that have no width as white space.
pub fn is_gap(char: Char) -> Bool { char.is_space() or unicode.is_default_ignorable(char) }

// Makes every line end with LF.
pub fn with_plain_line_ends(text: Str) -> Text {
  var plain = text.replace("\r\n", "\n")
  for ending in ["\r", "\x0b", "\u{85}", "\u{2028}", "\u{2029}"] {
    plain = plain.replace(ending, "\n")
  }

  if not plain.has('\x0c') { return plain }
  plain.split('\n').map(line => with_page_breaks_as_line_ends(line)).join("\n")
}

// A form feed only ends a line if it has text on both sides, and several together end it once. So
// a page break never makes a blank line, which would end its paragraph.
fn with_page_breaks_as_line_ends(line: Str) -> Text {
  var ended = "", has_text = false
  for at, part in line.split('\x0c').list() {
    is_text = not unicode.trim_where(part, char => is_gap(char)).is_empty()
    if at > 0 {
      ended.push(if has_text and is_text { '\n' } else { '\x0c' })
    }

    ended.add(part)
    has_text = has_text or is_text
  }

  ended
}

// Whether a point that comes before this character is part of a word, as in ".5%" or ".{rate}%".
pub fn continues_point(next: Char?) -> Bool {
  next is some(char) and (unicode.is_letter(char) or unicode.is_digit(char) or char == '{')
}

// These two take a paragraph's text on either side of a position. A straight quote or a dash can
// face either way, so what's beside it decides.

// Whether a mark ends here, with a closing sign right after it.
pub fn closes_after_mark(before: Str, after: Str) -> Bool {
  if not before.ends_with("]") and not before.ends_with(`}`) { return false }
  match after.first_bytes(three_chars).char_list() {
    ['?' | '!' | '”' | '’', ..] | ['\\', ']', ..] | ['"' | '\''] | ['\'', 's'] => true
    ['\'', 's', next, ..] => not unicode.is_letter(next)
    ['"' | '\'', next, ..] =>
      next.is_space() or next is '.' | ',' | ';' | ':' | '?' | '!' | ')' | ']'
    ['—', next, ..] => not next.is_space()
    else => false
  }
}

// Whether a mark starts here, with an opening sign right before it.
pub fn opens_before_mark(before: Str, after: Str) -> Bool {
  if not after.starts_with("[") and not after.starts_with(`{`) { return false }
  match before.last_bytes(three_chars).char_list().reversed() {
    ['(' | '[' | '“' | '‘', ..] | ['"' | '\''] => true
    ['"' | '\'', previous, ..] => previous.is_space() or previous == '('
    ['—', previous, ..] => not previous.is_space()
    else => false
  }
}
