// Refuses a blank, a reference or an amount that a template types by hand, since it would get past
// every other check. README.md gives the rule.
import unicode
import ./amounts { Currency }
import ./numerals
import ./questions { Mistake }

const clause_words: List<Text> = [
  "clause", "subclause", "section", "subsection", "paragraph", "subparagraph", "article",
]

const quotes = ascii_set(`"'`)
const soft_hyphen = "\u{ad}"

// A word that figures mustn't follow, and the text after it.
data Lead { kind: Kind, word: Str, rest: Str }
type Kind = reference | amount

pub fn check(prose: Str) {
  if prose.contains("___") {
    fail Mistake { message: `write a blank as {name}, or \___ for a line to fill in by pen` }
  }

  for lead in leads(prose) {
    (gap, next) = unicode.split_prefix_where(lead.rest, char => is_gap(char))
    if (lead.word == "§" or not gap.is_empty()) and lead.is_completed_by(next) {
      fail Mistake { message: lead.advice(next) }
    }
  }
}

fn leads(prose: Str) -> List<Lead> {
  var found = List<Lead>(), rest = prose
  while not rest.is_empty() {
    start = unicode.split_prefix_where(rest, char => char != '§' and not is_in_word(char)).1
    (word, after) = if start.strip_prefix("§") is some(after_sign) {
      (start[.."§".size], after_sign)
    } else {
      unicode.split_prefix_where(start, char => is_in_word(char))
    }

    rest = after
    match kind_of(word.replace(soft_hyphen, "").lower_ascii()) {
      some(:reference) => found.push(Lead { kind: :reference, word, rest })
      some(:amount) => found.push(Lead { kind: :amount, word, rest: rest[rest.skip(0, quotes)..] })
      none => {}
    }
  }

  found
}

// A word processor may leave a soft hyphen, which can't be seen, inside a word.
fn is_in_word(char: Char) -> Bool {
  unicode.is_letter(char) or unicode.is_digit(char) or char == '\u{ad}'
}

// Unicode doesn't count the spaces that have no width as white space.
fn is_gap(char: Char) -> Bool { char.is_space() or unicode.is_default_ignorable(char) }

fn kind_of(word: Str) -> Kind? {
  if word == "§" or clause_words.has(word.trim_suffix("s")) { return :reference }
  is_unit = word == "percent" or Currency.all.any(currency => currency.is_noun(word))
  if is_unit or numerals.is_word(word) { :amount } else { none }
}

fn Lead.is_completed_by(self, next: Str) -> Bool {
  if @kind is :reference { starts_with_digit(next) } else { opens_figures(next) }
}

fn Lead.advice(self, next: Str) -> Text {
  typed = "{@word} {unicode.split_prefix_where(next, char => not is_gap(char)).0}"
  match @kind {
    :reference => "write '{typed}' with a \{#label}, or put \\ before a number in another document"
    :amount => "write '{typed}' as \{30 in words} or \{name in words}, or put \\ before the ("
  }
}

// A bracket by itself may be followed by a mark, such as a blank.
fn opens_figures(text: Str) -> Bool {
  inside = text.strip_prefix("(") else return false
  inside.is_empty()
    or starts_with(inside, char => is_gap(char))
    or starts_with_digit(inside.trim_prefix("."))
    or Currency.all.any(currency => inside.starts_with(currency.symbol))
}

fn starts_with_digit(text: Str) -> Bool { starts_with(text, char => unicode.is_digit(char)) }

fn starts_with(text: Str, accepts: fn(Char) -> Bool) -> Bool {
  text.decode_char(0) is some((char, _)) and accepts(char)
}
