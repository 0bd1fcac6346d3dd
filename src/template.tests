import sim
import ./model
import ./samples { every_space, finished, refusal, refused_at }

const nested = """
  = Terms
  See \{#b}.
  # A [if a]
  ## B \{#b} [if b]
  One
  // This doesn't end the paragraph.
  paragraph.

  Another.
  ## C[if b: , too]
  = End [if b]
  Signed.
  # D
  ? a yes/no A?
  ? b yes/no B?
  """

// ---- Blocks and headings ----

test "a block has the conditions of the headings that it's under" {
  outline = parse(nested).blocks.map(block => {
    (block.role, block.conditions.map(condition => condition.subject.question).join(""))
  })

  expect outline == [
    (:title, ""),
    (:paragraph, ""),
    (:clause(1), "a"),
    (:clause(2), "ab"),
    (:paragraph, "ab"),
    (:paragraph, "ab"),
    (:clause(2), "a"),
    (:title, "b"),
    (:paragraph, "b"),
    (:clause(1), ""),
  ]
}

test "a reference may come before its target, and a paragraph may have several lines" {
  blocks = parse(nested).blocks
  expect blocks[1].pieces[2].content == :reference(3)
  expect blocks[4].pieces == [Piece { content: :words("One paragraph.") }]
}

test "a title's condition drops its own paragraphs, but no clauses" {
  text = "? on yes/no On?\n= HOURLY [if on]\nAs follows.\n# Rates\nTheirs."
  expect finished(text, "on=no") == "1. Rates\n\nTheirs.\n"
}

test "a heading's last label is its own, and one before that is a reference" {
  (heading, expected) = each(
    (`# Exceptions to clause {#fee} {#exceptions}`, "2. Exceptions to clause 1"),
    (`# Arbitration clause {#arbitration}`, "2. Arbitration clause"),
  )
  expect finished("# Fee \{#fee}\n{heading}") == "1. Fee\n\n{expected}\n"
}

// ---- Mistakes ----

test "a mistake is reported with its line" {
  (text, line, words) = each(
    ("// Nothing", 1, "no text"),
    ("? a text A?\n? a text B?\n\nx", 2, "asked twice"),
    ("x\n? a", 2, "write a question"),
    ("# A\n### B", 2, "subclause"),
    ("# A\n= End\n## B", 3, "subclause"),
    ("#1 fan", 1, "put a space"),
    ("# A \{#a}\n# B \{#a}", 2, "two clauses"),
    ("# A \{#a b}", 1, "a label"),
    ("= A \{#a}", 1, "no number"),
    ("\n# A [if gone]", 2, "no question"),
    ("# A\none\n// two\n\{gone}", 4, "no question"),
  )
  expect refusal(text) is some(e) and e.line == line and e.message.contains(words)
}

test "a mistake is reported at its own line, wherever that is in a paragraph" (above: List<u8>) {
  fillers = ["Plain “words”", "// A note", `{on}`, "[if on: two\nlines]", `\[`, "\{n: a|\nb}"]
  lines = above.map(choice => fillers[Int(choice) % fillers.size] + "\n")
  start = "? on yes/no On?\n? n number N?\n\nFirst\n{lines.join("")}"
  mistake = sim.one_of(["clause 4", "clause\n4", "§4", "ten (15)", "___", `{gone}`, "]"])
  expect refused_at("{start}see {mistake}\nLast") == start.count("\n") + 1
  expect refused_at("{start}\{n: a|\nclause 4}") == start.count("\n") + 2
}

test "a damaged template is read or refused, and never crashes" (
  position: u16,
  put: Text,
  cut: u8,
) {
  at = Int(position) % nested.size
  _ = refusal(nested[..at] + put + nested[min(at + Int(cut) % 8, nested.size)..])
}

// ---- Backslashes ----

test "a line that starts like a heading, a question or a note is one, unless it has a backslash" {
  (line, expected) = each(
    ("# 400", "See\n\n1. 400\n"),
    ("= fee", "See\n\nfee\n"),
    ("? a text A", "See\n"),
    ("//example.com", "See\n"),
  )
  expect finished("See\n{line}") == expected
  expect finished("See\n\\{line}") == "See {line}\n"
}

test "a heading may end with brackets that have backslashes" {
  expect finished(`# Notices \[if any\]`) == "1. Notices [if any]\n"
}

test "a backslash gives the next sign as it is, in any kind of block" (picks: List<u8>) {
  signs = ["[if on]", `{#a}`, "[", "]", `{`, `}`, `\`, "x"]
  wanted = "A" + picks.map(pick => signs[Int(pick) % signs.size]).join("")
  var escaped = copy wanted
  for sign in [`\`, "[", "]", `{`, `}`] { escaped = escaped.replace(sign, `\` + sign) }
  for (marker, ending, number) in [
    ("", "", ""),
    ("= ", "", ""),
    ("# ", "", "1. "),
    ("# ", `{#a}`, "1. "),
    ("# ", "[if on]", "1. "),
  ] {
    text = "? on yes/no On?\n\n{marker}{escaped}{ending}"
    expect finished(text, "on=yes") == "{number}{wanted}\n"
  }
}

// ---- Where questions and notes may go ----

test "a question in the middle of a sentence is refused, at the text after it" {
  expect refused_at("The fee is\n? fee dollars Fee?\n\{fee} a month.") == 3
}

test "a question or a note changes no text, wherever it may be put" (entries: model.Entries) {
  text = "{model.template_text(entries)}\n{nested}"
  var mixed = ""
  lines = text.lines()
  for at, line in lines {
    next = lines[at..].first_where(each => not each.starts_with("//")) else ""
    is_prose = next.get(0) is some(first) and first is not '?' | '#' | '='
    mixed += sim.one_of(["", "// A note\n", if is_prose { "" } else { "? q{at} text Q?\n" }])
    mixed += "{line}\n"
  }

  expect parse(mixed).blocks == parse(text).blocks
}

type Line = question | sum | note | blank | clause | title | prose

test "a template is refused just where text directly follows a question" (lines: List<Line>) {
  var text = "= Terms\n", expected: Int? = none
  for at, line in lines {
    text += sim.one_of(["", "    ", "\t"]) + match line {
      :question => "? q{at} yes/no Is it"
      :sum => "? a{at} = $5"
      :note => "// A note"
      :blank => sim.one_of(["", "\u{a0}"])
      :clause => "# Clause"
      :title => "= Title"
      :prose => sim.one_of(["so?", "- $2", "[if on: + $2]", `{on}`, `\# 4`, "\u{a0}and"])
    }

    text += sim.one_of(["\n", "\r\n", "\u{2028}"])
    above = lines[..at].filter(each => each is not :note).last()
    if line is :prose and above is some(:question | :sum) { expected = expected else at + 2 }
  }

  expect refused_at("{text}? on yes/no On?") == expected
}

// ---- Amounts in words ----

test "money, a percentage or a number that's written out can be put in words" {
  expect finished(`Pay {€1 in words}, {£0.01 in words}, {0% in words} and {1,000 in words}.`)
    == "Pay one euro (€1.00), one penny (£0.01), zero percent (0%) and one thousand (1,000).\n"
}

test "figures that can't be read are refused, in a mark or in a sum" {
  figures = each("$1.234", "101%", "1,00")
  expect refusal("Pay \{{figures} in words}.")
    == Error { line: 1, message: "no question is named '{figures}'" }
  expect refusal("? a = {figures}")
    == Error { line: 1, message: "'{figures}' isn't a name, or written out as $25, 30% or 12 is" }
}

expect refusal(`Pay {$25}.`) == Error { line: 1, message: "no question is named '$25'" }

test "a question's name isn't taken for an amount" {
  expect refused_at("? 1 dollars What is the fee?\n\nThe fee is \{1 in words}.") == 3
  expect refused_at("? 1 dollars What is the fee?\n\nPay \{1} in \{30 in words} days.") is none
}

test "a question's name isn't taken for an amount that's wrapped" {
  expect refused_at("? 1 dollars Fee?\n\n{each("\{1 in\nwords}", "\{1\nin words}")}") == 3
}

test "an amount in words may be wrapped, or have extra spaces" {
  text = "A charge of \{$25 in\nwords} applies after \{30\nin words} days, at \{10%  in words}."
  expect finished(text)
    == "A charge of twenty-five dollars ($25.00) applies after thirty (30) days, at ten percent (10%).\n"
}

// ---- Line ends and unseen spaces ----

test "a heading or a note is one, whatever unseen character comes before it" {
  (above, start) = ("? on yes/no On?\n# Extra [if on]\nMore.", each("\n\u{a0}", "\n\u{feff}", "\r"))
  text = "{above}{start}# Fee\nPay.{start}// Never go lower.\n# End"
  expect finished(text, "on=no") == "1. Fee\n\nPay.\n\n2. End\n"
}

test "templates that look the same are read the same" (entries: model.Entries) {
  plain = "// A note\n{model.template_text(entries)}One\n// Another\nparagraph.\n"
  var dressed = ""
  for line in plain.lines() {
    (before, after) = (sim.one_of(every_space.char_list()), sim.one_of(every_space.char_list()))

    // A paragraph's own spaces go into the agreement.
    is_prose = line.get(0) is some(first) and first is not '/' | '?' | '#' | '='
    dressed += if is_prose { "{line} " } else { "{before}{line}{after}" }
    dressed += sim.one_of(["\n", "\r\n", "\r", "\x0b", "\u{85}", "\u{2028}", "\u{2029}"])
  }

  expect parse(dressed) == parse(plain)
  expect refused_at("{dressed}]") == plain.count("\n") + 1
}

test "a page break in the middle of a line doesn't hide a heading" {
  expect finished("# One\nText.\x0c# Two\nText.\n# Three \{#t}\nSee clause \{#t}.")
    == "1. One\n\nText.\n\n2. Two\n\nText.\n\n3. Three\n\nSee clause 3.\n"
  expect finished("? on yes/no On?\n# Extra [if on]\nText.\x0c= SIGNATURES\nSigned.", "on=no")
    == "SIGNATURES\n\nSigned.\n"
}

expect finished("One\x0c\ntwo\n\x0cthree\x0cfour.") == "One two three four.\n"

// All that Unicode's line breaking algorithm has to break at (UAX #14: BK, CR, LF and NL).
const line_breaks = "\n\x0b\x0c\r\u{85}\u{2028}\u{2029}"

test "any line break between two texts ends one line, and a page break ends no other" (
  entries: model.Entries,
) {
  plain = "{model.template_text(entries)}\n{nested}\n\nLast\n]"
  lines = plain.lines()
  var broken: Text = sim.one_of(["", "\x0c", "\u{feff}\x0c"])
  for at, line in lines {
    broken += line
    next = lines.get(at + 1) else break
    ending = "{sim.one_of(line_breaks.char_list())}"
    is_between_texts = not line.is_blank() and not next.is_blank()
    padding = ["", " ", "\x0c", " \x0c "]
    broken += sim.one_of(padding)
    broken += if is_between_texts { ending } else { "\r\n" }
    broken += sim.one_of(padding)
  }

  expect parse(broken.trim_suffix("]")) == parse(plain.trim_suffix("]"))
  expect refused_at(broken) == lines.size
}

// ---- Wrapping ----

const every_kind = """
  ? on yes/no On?
  ? n number N?
  ? 1 dollars Fee?
  ? fee dollars Fee?
  ? share percent Share?
  ? first date First?
  ? c parties Who?
  ? half = 50% of fee
  # A \{#a}
  """

// Each mark that can hold a space, the signs that look at one, and some mistakes.
const phrases = [
  `{30 in words}`,
  `{ $1,025.50 in words }`,
  `{12.5% in words}`,
  `{1 in words}`,
  `{fee in words} {share in words} {n in words}`,
  `{half in words}`,
  `{half in n round weekly payments from first}`,
  `{ c signatures }`,
  `{c Their} {c after they: has got | have got}`,
  `{#a }`,
  `[if not on: , or {fee} ].`,
  `[if c is not several : a [if on: b] ] c`,
  `the " [if on: x] " and "[if on: y ]" {c}'s {c}' s`,
  `a —[if on: b ]— c ( {n} ) {n}. .5 {n} .`,
  `clause \4 \[ \___ \# x`,
  "a\u{a0} b \u{a0}c",
  "clause [if on: 4]",
  "thirty (30)",
  `{30 in figures}`,
  `\ x`,
]

expect phrases.count(phrase => refusal("{every_kind}\n{phrase}") is not none) == 5

type Picks = List<u8> where it.size <= 4

test "wrapping a paragraph, or adding spaces, doesn't change how it's read" (picks: Picks) {
  for phrase in phrases {
    paragraph = "{phrase} {picks.map(pick => phrases[Int(pick) % phrases.size]).join(" ")}"
    var wrapped = ""
    for at, word in paragraph.split(' ').list() {
      if at > 0 {
        wrapped += sim.one_of([" ", "\n", "   ", "\t", " \r\n  ", "\n// A note\n"])
      }

      wrapped += word
    }

    expect samples.accepted("{every_kind}\n{wrapped}")
      == samples.accepted("{every_kind}\n{paragraph}")
  }
}
