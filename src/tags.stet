// Splits what's between a mark's braces into its parts, for each kind of mark to read.

// For "client after they: is|are", `words` are the three before the colon, and `wordings` is what
// follows it.
pub data Tag { text: Str, words: List<Str>, modifier: Modifier, wordings: Str? }

// What the words after the first ask for.
pub type Modifier = plain | in_words | other(Text)

pub fn split(text: Str) -> Tag {
  (head, wordings) = text.cut(':')
  words = head.words().list()
  modifier: Modifier = match words {
    [] | [_] => :plain
    [_, "in", "words"] => :in_words
    else => :other(words[1..].join(" "))
  }

  Tag { text, words, modifier, wordings }
}

// The first word, which is a name or is written out. It's empty if there's none.
pub fn Tag.subject(self) -> Str { @words.first() else "" }

test "a tag is split at its spaces and at its first colon" {
  tag = split("client  after\nthey: is|are: b")
  expect tag.subject() == "client" and tag.modifier == :other("after they")
  expect tag.wordings == " is|are: b"
}

expect split("fee in\nwords").modifier == :in_words
expect split("fee in words too").modifier == :other("in words too")
expect split("").subject() == "" and split("").modifier == :plain
