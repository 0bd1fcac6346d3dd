fn known() -> Names {
  lines = ["fee dollars Fee?", "days number Days?", "rush yes/no Rush?", "pay fixed/hourly How?"]
  asked = Map.of(lines.map(line => questions.parse(line)), question => (question.name, question))
  Names { scope: Scope { questions: asked }, clauses: Map.of_pairs([("fees", 3)]) }
}

fn contents(text: Str) -> List<Content> { parse(text, known()).map(piece => piece.content) }

expect contents("Pay  the\nfee of \{fee}. See \{#fees}") == [
  :words("Pay the fee of"),
  :space,
  :blank(Blank { question: "fee", form: :money(:dollars, false) }),
  :period,
  :space,
  :words("See"),
  :space,
  :reference(3),
]

expect contents(`{30 in words}`) == [:words("thirty (30)")]
expect contents(`{$50 in words}`) == [:words("fifty dollars ($50.00)")]
expect contents(`{10% in words}`) == [:words("ten percent (10%)")]
expect contents(`\[\____`) == [:words("["), :words("____")]
expect contents(`Section \15`) == [:words("Section"), :space, :words("1"), :words("5")]

test "a piece has the conditions of every phrase around it" {
  pieces = parse("a[if rush: b[if pay is fixed: c]d]e", known())
  expect pieces.map(
    piece => piece.conditions.map(condition => condition.subject.question).join(" ")
  ) == ["", "rush", "rush pay", "rush", ""]
}

test "a mark that's left open, stray or unknown is refused" {
  text = each(`{fee`, `fee}`, `{}`, `{#gone}`, "[if rush: a", "a]", "[Name]", "[if rush] a", `a\`)
  expect parse(text, known()) fails scan.ParseError { .. }
}

test "a blank, a reference or an amount that's typed by hand is refused" {
  text = each(
    "Name: ____",
    "under Clause 4.1",
    "(sections\n2 and 3)",
    "forty-five (54) days",
    "ten dollars ($12)",
    `"ten" (12)`,
    "ten (\u{a0}12)",
    "para\u{ad}graph 4",
    "see§4",
    `ten dollars ({fee})`,
  )
  expect parse(text, known()) fails scan.ParseError { .. }
}

expect parse("one\ntwo \{tip}", known()) fails scan.ParseError { line: 2, .. }

test "a singular or a plural can't hide a blank or a reference" {
  text = each(`{days: a|[Name]}`, `{days: a|{fee}`, `{days: ___|b}`, `{days: a|clause 4}`)
  expect parse(text, known()) fails scan.ParseError { .. }
}
