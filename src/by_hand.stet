// Refuses a blank, a reference or an amount that a template types by hand, since it would get past
// every other check. README.md gives the rule.
import unicode
import ./amounts { Currency }
import ./numerals
import ./questions { Condition }
import ./spacing { is_gap }

const clause_words: List<Text> = [
  "clause", "subclause", "section", "subsection", "paragraph", "subparagraph", "article",
]

const quotes = ascii_set(`"'`)
const soft_hyphen = "\u{ad}"

// Text that goes into the agreement if its conditions hold. Offsets are within its paragraph.
pub data Passage { offset: Size, text: Text, conditions: List<Condition> }
pub data Refusal { offset: Size, message: Text }

// A word that figures mustn't follow, and the rest of its passage.
data Lead { kind: Kind, offset: Size, word: Str, rest: Str }
type Kind = reference | amount

// Takes the passages of one paragraph or heading.
pub fn check(passages: [Passage]) {
  for index, passage in passages {
    if passage.text.find_bytes("___") is some(at) {
      fail Refusal {
        offset: passage.offset + at,
        message: `write a blank as {name}, or \___ for a line to fill in by pen`,
      }
    }

    for lead in leads(passage) {
      following = next_texts(lead, passage.conditions, passages[index + 1..])
      if following.first_where(text => lead.is_completed_by(text)) is some(figures) {
        fail Refusal { offset: lead.offset, message: lead.advice(figures) }
      }
    }
  }
}

// Returns each text that could come after the word and a space. If the word ends its passage, that
// depends on which of the later ones are left out.
fn next_texts(lead: Lead, conditions: [Condition], later: [Passage]) -> List<Str> {
  rest = after_gap(lead.rest)
  if not rest.is_empty() {
    return if rest.size < lead.rest.size or lead.word == "§" { [rest] } else { [] }
  }

  var found = List<Str>(), assumed = copy conditions
  for passage in later {
    text = after_gap(passage.text)
    if text.is_empty() or not questions.can_hold(passage.conditions, assumed) { continue }
    found.push(text)

    // Nothing further on comes next unless one of this passage's conditions fails.
    failures = passage.conditions.map(condition => condition.opposite())
    match failures.filter(failure => questions.can_hold([failure], assumed)) {
      [] => break
      [failure] => assumed.push(failure)
      else => {}
    }
  }

  found
}

fn leads(passage: Passage) -> List<Lead> {
  var found = List<Lead>(), rest: Str = passage.text
  while not rest.is_empty() {
    start = unicode.split_prefix_where(rest, char => char != '§' and not is_in_word(char)).1
    (word, after) = if start.strip_prefix("§") is some(after_sign) {
      (start[.."§".size], after_sign)
    } else {
      unicode.split_prefix_where(start, char => is_in_word(char))
    }

    rest = after
    kind = kind_of(word.replace(soft_hyphen, "").lower_ascii()) else continue
    if kind is :amount { rest = rest[rest.skip(0, quotes)..] }
    found.push(Lead { kind, offset: passage.offset + passage.text.size - start.size, word, rest })
  }

  found
}

// A word processor may leave a soft hyphen, which can't be seen, inside a word.
fn is_in_word(char: Char) -> Bool {
  unicode.is_letter(char) or unicode.is_digit(char) or char == '\u{ad}'
}

fn after_gap(text: Str) -> Str { unicode.split_prefix_where(text, char => is_gap(char)).1 }

fn kind_of(word: Str) -> Kind? {
  if word == "§" or clause_words.has(word.trim_suffix("s")) { return :reference }
  is_unit = word == "percent" or Currency.all.any(currency => currency.is_noun(word))
  if is_unit or numerals.is_word(word) { :amount } else { none }
}

fn Lead.is_completed_by(self, next: Str) -> Bool {
  if @kind is :reference { starts_with_digit(next) } else { opens_figures(next) }
}

fn Lead.advice(self, next: Str) -> Text {
  typed = "{@word} {unicode.split_prefix_where(next, char => not is_gap(char)).0}"
  match @kind {
    :reference => "write '{typed}' with a \{#label}, or put \\ before a number in another document"
    :amount => "write '{typed}' as \{30 in words} or \{name in words}, or put \\ before the ("
  }
}

// A bracket by itself may be followed by a mark, such as a blank.
fn opens_figures(text: Str) -> Bool {
  inside = text.strip_prefix("(") else return false
  inside.is_empty()
    or starts_with(inside, char => is_gap(char))
    or starts_with_digit(inside.trim_prefix("."))
    or Currency.all.any(currency => inside.starts_with(currency.symbol))
}

fn starts_with_digit(text: Str) -> Bool { starts_with(text, char => unicode.is_digit(char)) }

fn starts_with(text: Str, accepts: fn(Char) -> Bool) -> Bool {
  text.decode_char(0) is some((char, _)) and accepts(char)
}
