// Refuses a blank, a reference or an amount that a template types by hand, since it would get past
// every other check. README.md gives the rule.
import unicode
import ./amounts { Currency }
import ./numerals
import ./questions { Condition }
import ./spacing { is_gap }

// The words that figures mustn't follow, in lower case.
const lead_words: Map<Text, Kind> = list_lead_words()

const quotes = ascii_set(`"'`)
const soft_hyphen = "\u{ad}"

// Text that goes into the agreement if its conditions hold. Offsets are within its paragraph.
pub data Passage { offset: Size, text: Text, conditions: List<Condition> }
pub data Refusal { offset: Size, message: Text }

// A word, the sign § or a run of underscores. `rest` is what's left of the passage that it ends in.
data Word { offset: Size, text: Str, rest: Str }
type Kind = reference | amount

// The position of a passage that could come next, and the conditions under which it would.
data Follower { at: Size, conditions: List<Condition> }

fn list_lead_words() -> Map<Text, Kind> {
  var words = Map<Text, Kind>()
  words["§"] = :reference
  for word in "clause subclause section subsection paragraph subparagraph article".words() {
    words[word] = :reference
    words["{word}s"] = :reference
  }

  words["percent"] = :amount
  for word in numerals.all_words() + Currency.all.flat_map(currency => currency.nouns()) {
    words[word] = :amount
  }

  words
}

// Takes the passages of one paragraph or heading.
pub fn check(passages: [Passage]) {
  for index, passage in passages {
    var rest: Str = passage.text
    loop {
      start = unicode.split_prefix_where(rest, char => not starts_word(char)).1
      if start.is_empty() { break }
      (text, after) = split_word(start)
      word = Word { offset: passage.offset + passage.text.size - start.size, text, rest: after }
      check_word(word, passage.conditions, passages[index + 1..])
      rest = after
    }
  }
}

fn check_word(word: Word, conditions: [Condition], later: [Passage]) {
  if word.text.starts_with("___") {
    fail Refusal {
      offset: word.offset,
      message: `write a blank as {name}, or \___ for a line to fill in by pen`,
    }
  }

  plain = word.text.replace(soft_hyphen, "").lower_ascii()
  if lead_words.get(plain) is some(kind) { check_figures(word, kind, conditions, later) }

  // A mark may fall inside a word, so one that ends its passage may go on in another.
  if not word.rest.is_empty() or not could_grow(plain) { return }
  for next in followers(conditions, later, text => text.is_empty()) {
    joined = word.text + later[next.at].text
    (text, rest) = split_word(joined)
    if text.size > word.text.size {
      check_word(Word { offset: word.offset, text, rest }, next.conditions, later[next.at + 1..])
    }
  }
}

fn could_grow(start: Str) -> Bool {
  start.starts_with("_")
    or (not start.is_empty() and lead_words.any((word, _) => word.starts_with(start)))
}

fn check_figures(word: Word, kind: Kind, conditions: [Condition], later: [Passage]) {
  unquoted = if kind is :amount { word.rest[word.rest.skip(0, quotes)..] } else { word.rest }
  rest = after_gap(unquoted)
  following: List<Str> = if rest.is_empty() {
    followers(conditions, later, text => after_gap(text).is_empty())
      .map(next => after_gap(later[next.at].text))
  } else if rest.size < unquoted.size or word.text == "§" {
    [rest]
  } else {
    []
  }

  if following.first_where(text => kind.is_completed_by(text)) is some(figures) {
    fail Refusal { offset: word.offset, message: kind.advice(word.text, figures) }
  }
}

// Which passage comes next depends on which of the later ones are left out.
fn followers(
  conditions: [Condition],
  later: [Passage],
  is_skipped: fn(Str) -> Bool,
) -> List<Follower> {
  var found = List<Follower>(), assumed = copy conditions
  for at, passage in later {
    if is_skipped(passage.text) or not questions.can_hold(passage.conditions, assumed) { continue }
    found.push(Follower { at, conditions: assumed + passage.conditions })

    // Nothing further on comes next unless one of this passage's conditions fails.
    failures = passage.conditions.map(condition => condition.opposite())
    match failures.filter(failure => questions.can_hold([failure], assumed)) {
      [] => break
      [failure] => assumed.push(failure)
      else => {}
    }
  }

  found
}

fn starts_word(char: Char) -> Bool { char is '§' | '_' or is_in_word(char) }

fn split_word(text: Str) -> (Str, Str) {
  if text.strip_prefix("§") is some(after) { return (text[.."§".size], after) }
  if text.starts_with("_") { return unicode.split_prefix_where(text, char => char == '_') }
  unicode.split_prefix_where(text, char => is_in_word(char))
}

// A word processor may leave a soft hyphen, which can't be seen, inside a word.
fn is_in_word(char: Char) -> Bool {
  unicode.is_letter(char) or unicode.is_digit(char) or char == '\u{ad}'
}

fn after_gap(text: Str) -> Str { unicode.split_prefix_where(text, char => is_gap(char)).1 }

fn Kind.is_completed_by(self, next: Str) -> Bool {
  if self is :reference { starts_with_digit(next) } else { opens_figures(next) }
}

fn Kind.advice(self, word: Str, next: Str) -> Text {
  typed = "{word} {unicode.split_prefix_where(next, char => not is_gap(char)).0}"
  match self {
    :reference => "write '{typed}' with a \{#label}, or put \\ before a number in another document"
    :amount => "write '{typed}' as \{30 in words} or \{name in words}, or put \\ before the ("
  }
}

// A bracket by itself may be followed by a mark, such as a blank.
fn opens_figures(text: Str) -> Bool {
  inside = (text.strip_prefix("(") else return false).trim_prefix(".")
  inside.is_empty()
    or starts_with(inside, char => is_gap(char))
    or starts_with_digit(inside)
    or Currency.all.any(currency => inside.starts_with(currency.symbol))
}

fn starts_with_digit(text: Str) -> Bool { starts_with(text, char => unicode.is_digit(char)) }

fn starts_with(text: Str, accepts: fn(Char) -> Bool) -> Bool {
  text.decode_char(0) is some((char, _)) and accepts(char)
}
