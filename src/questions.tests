import ./grammar { Party, Pronoun }

fn known() -> Map<Text, Question> {
  lines = ["fee dollars Fee?", "client parties Who?", "rush yes/no Rush?", "pay fixed/hourly How?"]
  Map.of(lines.map(line => parse(line)), question => (question.name, question))
}

fn blank_for(tag: Str) -> Blank { parse_blank(tags.split(tag), known()) }

expect parse(" fee   euros  What is the fee?")
  == Question { name: "fee", kind: :money(:euros), prompt: "What is the fee?" }

test "a faulty declaration is refused" {
  line = each("", "fee dollars", "f#e text Fee?", "a money A?", "a x/x A?", "a x/ A?", "a x/_ A?")
  expect parse(line) fails Mistake { .. }
}

expect blank_for("fee in words").form == :money(:dollars, true)
expect blank_for("client Their").form == :pronoun(:their, :initial)

expect blank_for("client: |s").form == :agrees_with_names(Inflection { singular: "", plural: "s" })

expect blank_for("client after they: is | are").form
  == :agrees_with_pronoun(Inflection { singular: "is", plural: "are" })

test "a blank that doesn't suit its question is refused" {
  tag = each(
    "",
    "fees",
    "fee their",
    "fee: is|are",
    "client in words",
    "client: is",
    "client: a|b|c",
  )
  expect blank_for(tag) fails Mistake { .. }
}

test "a condition is decided only once its question is answered" {
  given = Answers {
    typed: Map.of_pairs([("rush", "no"), ("pay", "hourly")]),
    parties: Map.of_pairs([("client", [Party { name: "Ann" }, Party { name: "Bo" }])]),
  }

  (text, expected) = each(
    ("rush", false),
    ("not rush", true),
    ("pay is hourly", true),
    ("pay is not hourly", false),
    ("client is several", true),
    ("client is one", false),
  )
  expect parse_condition(text, known()).holds(given) == expected
  expect parse_condition(text, known()).holds(Answers {}) is none
}

test "a condition that could never hold is refused" {
  text = each("", "pay", "pay is daily", "fee is 5", "client is Ann", "rush and pay")
  expect parse_condition(text, known()) fails Mistake { .. }
}

// Makes a capital of each letter whose bit is set.
fn with_capitals(word: Str, bits: Int) -> Text {
  letters = List.filled_by(word.size, at => {
    letter: Text = word[at..at + 1]
    if (bits >> at) & 1 == 1 { letter.upper_ascii() } else { letter }
  })

  letters.join("")
}

test "every spelling of a pronoun agrees with the parties, and has the right capitals" {
  cases: List<(List<Pronoun>, Text)> = [
    ([:he], "he him his his himself"),
    ([:she], "she her her hers herself"),
    ([:it], "it it its its itself"),
    ([:they], "they them their theirs themselves"),
    ([:she, :he], "they them their theirs themselves"),
  ]
  (pronouns, words) = each(cases)
  parties = pronouns.map(pronoun => Party { name: "A", pronoun })
  given = Answers { parties: Map.of_pairs([("client", parties)]) }
  for at, mark in ["they", "them", "their", "theirs", "themselves"] {
    (word, every_letter) = (words.words().list()[at], (1 << mark.size) - 1)
    for bits in 0..=every_letter {
      expected = if bits == every_letter {
        word.upper_ascii()
      } else {
        with_capitals(word, bits & 1)
      }

      expect blank_for("client {with_capitals(mark, bits)}").fill(given) == expected
    }
  }
}
