import ./grammar { Party }

fn known() -> Map<Text, Question> {
  lines = ["fee dollars Fee?", "client parties Who?", "rush yes/no Rush?", "pay fixed/hourly How?"]
  Map.of(lines.map(line => parse(line)), question => (question.name, question))
}

expect parse(" fee   euros  What is the fee?")
  == Question { name: "fee", kind: :money(:euros), prompt: "What is the fee?" }

test "a faulty declaration is refused" {
  line = each("", "fee dollars", "f#e text Fee?", "a money A?", "a x/x A?", "a x/ A?", "a x/_ A?")
  expect parse(line) fails Mistake { .. }
}

expect parse_blank("fee in words", known()).form == :money(:dollars, true)
expect parse_blank("client Their", known()).form == :pronoun(:their, true)

expect parse_blank("client: |s", known()).form
  == :agrees_with_names(Inflection { singular: "", plural: "s" })

expect parse_blank("client after they: is | are", known()).form
  == :agrees_with_pronoun(Inflection { singular: "is", plural: "are" })

test "a blank that doesn't suit its question is refused" {
  tag = each(
    "",
    "fees",
    "fee their",
    "fee: is|are",
    "client in words",
    "client: is",
    "client: a|b|c",
  )
  expect parse_blank(tag, known()) fails Mistake { .. }
}

test "a condition is decided only once its question is answered" {
  given = Answers {
    typed: Map.of_pairs([("rush", "no"), ("pay", "hourly")]),
    parties: Map.of_pairs([("client", [Party { name: "Ann" }, Party { name: "Bo" }])]),
  }

  (text, expected) = each(
    ("rush", false),
    ("not rush", true),
    ("pay is hourly", true),
    ("pay is not hourly", false),
    ("client is several", true),
    ("client is one", false),
  )
  expect parse_condition(text, known()).holds(given) == expected
  expect parse_condition(text, known()).holds(Answers {}) is none
}

test "a condition that could never hold is refused" {
  text = each("", "pay", "pay is daily", "fee is 5", "client is Ann", "rush and pay")
  expect parse_condition(text, known()) fails Mistake { .. }
}
