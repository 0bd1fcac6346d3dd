// What the user has typed, under each question's name.
//
// It's kept just as it was typed, and is only interpreted when a blank is filled. So a half-typed
// answer isn't lost, and an old one is checked again if the template has changed.
import json { Json }
import unicode
import ./grammar { Party }

pub data Answers { typed: Map<Text, Text> = Map(), parties: Map<Text, List<Party>> = Map() }

pub Answers is Json { is_saved = true }

pub fn Answers.typed_for(self, question: Str) -> Text { @typed.get(question) else "" }

// Includes any rows whose names are empty.
pub fn Answers.rows_for(self, question: Str) -> List<Party> { @parties.get(question) else [] }

// Returns none if the answer couldn't fill a blank.
pub fn Answers.text_for(self, question: Str) -> Text? {
  // It's what was typed for this very question, and it doesn't pass for an empty blank.
  claim (result is not none)
    == (@typed.get(question) is some(typed) and is_wording(unicode.trim(typed)))
  claim if result is some(text) {
    text == unicode.trim(@typed[question]) and not text.is_empty() and not text.contains("___")
  }

  text: Text = unicode.trim(try @typed.get(question))
  if is_wording(text) { text } else { none }
}

// Whether nothing but spaces has been typed.
pub fn is_unfilled(typed: Str) -> Bool { unicode.trim(typed).is_empty() }

pub spec fn is_named(row: Party) -> Bool { not unicode.trim(row.name).is_empty() }

// Returns none unless there's at least one party, and every name could fill a blank. A row with no
// name isn't a party.
pub fn Answers.parties_for(self, question: Str) -> List<Party>? {
  spec entered = @parties.get(question) else []
  claim (result is not none)
    == (entered.any(row => is_named(row)) and every row in entered {
      if is_named(row) { is_wording(unicode.trim(row.name)) }
    })

  // Everyone who was named is there, in order, and has their own pronoun.
  claim if result is some(parties) {
    spec listed = entered.filter(row => is_named(row))
    parties.size == listed.size and every at, party in parties {
      party.name == unicode.trim(listed[at].name) and party.pronoun == listed[at].pronoun
    }
  }

  rows = try @parties.get(question)
  named = rows
    .filter(row => not is_unfilled(row.name))
    .map(row => Party { ..row, name: unicode.trim(row.name) })
  if named.is_empty() or not named.all(party => is_wording(party.name)) { return none }
  named
}

// An answer such as "___" or "?" would leave the blank as empty as before, and a line break could
// pass for the start of a clause.
pub fn is_wording(text: Str) -> Bool {
  chars = text.char_list()
  chars.any(char => is_legible(char))
    and not chars.any(char => char.is_unsafe_to_print() or char is '\n' | '\t')
    and not text.contains("___")
}

fn is_legible(char: Char) -> Bool {
  (unicode.is_letter(char) or unicode.is_digit(char)) and not unicode.is_default_ignorable(char)
}

expect ["Zoë", "李", "7", "A & B, Inc."].all(text => is_wording(text))

test "an answer that says nothing, or breaks the line, can't fill a blank" {
  typed =
    each("", " ", "?", "...", "Mr. ____", "\u{200b}", "\u{3164}", "a\nb", "a\u{2028}b", "a\x1b")
  expect Answers { typed: Map.of_pairs([("q", typed)]) }.text_for("q") is none
}
