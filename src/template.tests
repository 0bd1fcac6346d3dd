import sim
import unicode
import ./agreement
import ./answers { Answers }
import ./model
import ./samples { finished, refusal, refused_at }

const nested = """
  = Terms
  See \{#b}.
  # A [if a]
  ## B \{#b} [if b]
  One
  // This doesn't end the paragraph.
  paragraph.

  Another.
  ## C[if b: , too]
  = End [if b]
  Signed.
  # D
  ? a yes/no A?
  ? b yes/no B?
  """

test "a block has the conditions of the headings that it's under" {
  outline = parse(nested).blocks.map(block => {
    (block.role, block.conditions.map(condition => condition.subject.question).join(""))
  })

  expect outline == [
    (:title, ""),
    (:paragraph, ""),
    (:clause(1), "a"),
    (:clause(2), "ab"),
    (:paragraph, "ab"),
    (:paragraph, "ab"),
    (:clause(2), "a"),
    (:title, "b"),
    (:paragraph, "b"),
    (:clause(1), ""),
  ]
}

test "a reference may come before its target, and a paragraph may have several lines" {
  blocks = parse(nested).blocks
  expect blocks[1].pieces[2].content == :reference(3)
  expect blocks[4].pieces == [Piece { content: :words("One paragraph.") }]
}

test "a mistake is reported with its line" {
  (text, line, words) = each(
    ("// Nothing", 1, "no text"),
    ("? a text A?\n? a text B?\n\nx", 2, "asked twice"),
    ("x\n? a", 2, "write a question"),
    ("# A\n### B", 2, "subclause"),
    ("# A\n= End\n## B", 3, "subclause"),
    ("#1 fan", 1, "put a space"),
    ("# A \{#a}\n# B \{#a}", 2, "two clauses"),
    ("# A \{#a b}", 1, "a label"),
    ("= A \{#a}", 1, "no number"),
    ("\n# A [if gone]", 2, "no question"),
    ("# A\none\n// two\n\{gone}", 4, "no question"),
  )
  expect refusal(text) is some(e) and e.line == line and e.message.contains(words)
}

test "a damaged template is read or refused, and never crashes" (
  position: u16,
  put: Text,
  cut: u8,
) {
  at = Int(position) % nested.size
  _ = refusal(nested[..at] + put + nested[min(at + Int(cut) % 8, nested.size)..])
}

// Each form as its word and its figures.
fn typed_forms() -> List<(Text, Text)> {
  var forms: List<(Text, Text)> = [("§", "4"), ("§§", "12.1"), ("percent", "(.5%)")]
  for word in "clause subclause section subsection paragraph subparagraph article".words() {
    forms += [("{word}", "4"), ("{word}s", "12.1")]
  }

  for word in ["percent", "dollars", "euro", "thirty", "forty-five"] {
    forms += [("{word}", "(15%)"), ("{word}", "(€15)")]
  }

  forms
}

// Every space in Unicode that stays on its line, including those with no width.
const every_space = " \t\u{a0}\u{1680}\u{180e}\u{2000}\u{2001}\u{2002}\u{2003}\u{2004}\u{2005}\u{2006}\u{2007}\u{2008}\u{2009}\u{200a}\u{200b}\u{202f}\u{205f}\u{2060}\u{3000}\u{feff}"

const punctuation = "\"'(“”‘’«»„‹—–-/*_.,;:!¿•…<\u{a0}"

test "a typed form is refused however it's set, unless it has a backslash" (capitals: u16) {
  for (word, figures) in typed_forms() {
    var cased = ""
    for at, char in word.char_list() {
      cased.push_char(if (capitals >> at) & 1 == 1 { unicode.upper_char(char) } else { char })
    }

    lead = "{sim.one_of(["", "See ", "See"])}{sim.one_of(punctuation.char_list())}{cased}"
    gap = List.filled_by(1 + Sim.below(2), _ => "{sim.one_of(every_space.char_list())}").join("")
    (above, opening, closing) = sim.one_of([
      ("# A", "x ", "."),
      ("# A", "## ", ""),
      ("# A", "= ", ""),
      ("? on yes/no On?", "[if on: ", "]"),
    ])
    expect refused_at("{above}\n\n{opening}{lead}{gap}{figures}{closing}") == 3
    expect refused_at("{above}\n\n{opening}{lead}{gap}\\{figures}{closing}") is none
    expect refused_at("? n number N?\n\n\{n: x|{lead}{gap}{figures}}") == 3
  }
}

test "text that only resembles a typed form is accepted" {
  text = each(
    "particle 3",
    "intersection 3",
    "éarticle 3",
    "sectional 3",
    "section. 2 copies",
    "section, 2 copies",
    "section (2)",
    "section A",
    "clause4",
    "§ A",
    "percent 15",
    "percentage (15%)",
    "percent (net)",
    "someone (1)",
    "section\n\n2 copies",
    `\§ 1`,
    "// clause 4\nx",
    "? on yes/no Keep clause 4?\n\nx",
  )
  expect refused_at(text) is none
}

expect refused_at("# Fees\nThe fee is due\nas clause 1 says.") == 3

test "a mistake is reported at its own line, wherever that is in a paragraph" (above: List<u8>) {
  fillers = ["Plain “words”", "// A note", `{on}`, "[if on: two\nlines]", `\[`, "\{n: a|\nb}"]
  lines = above.map(choice => fillers[Int(choice) % fillers.size] + "\n")
  start = "? on yes/no On?\n? n number N?\n\nFirst\n{lines.join("")}"
  mistake = sim.one_of(["clause 4", "clause\n4", "§4", "ten (15)", "___", `{gone}`, "]"])
  expect refused_at("{start}see {mistake}\nLast") == start.count("\n") + 1
  expect refused_at("{start}\{n: a|\nclause 4}") == start.count("\n") + 2
}

test "a mark between a word and its figures doesn't hide them" {
  text = each(
    "See clause [if on: 4].",
    `See clause [if on: {#a}][if not on: 4].`,
    "See [if on: clause][if not on: item] 4.",
    `See {n: clause|clauses} 4.`,
    `See Clause{n: |s} 4.`,
    `See clause {n: 4|5}.`,
    "Add ten percent [if on: (15%)].",
  )
  expect refused_at("? on yes/no On?\n? n number N?\n# A \{#a}\n{text}") == 4
}

type Bit = word | digit | other | answer | word_or_other | other_or_digit | nothing_or_other
type When = always | on | not_on | fixed | hourly
type Bits = List<(Bit, When)> where it.size <= 6

fn paragraph_of(bits: Bits, word: Str) -> Text {
  parts = bits.map(((bit, when)) => {
    text: Text = match bit {
      :word => word
      :digit => "4"
      :other => "x"
      :answer => `{pay}`
      :word_or_other => "\{a: {word}|x}"
      :other_or_digit => `{b: x|4}`
      :nothing_or_other => `{c: |x}`
    }

    condition = ["", "on", "not on", "pay is fixed", "pay is hourly"][Int(when)]
    if when is :always { text } else { "[if {condition}: {text}]" }
  })

  "? on yes/no O\n? pay fixed/hourly P\n? a number A\n? b number B\n? c number C\n\nSee {parts.join(" ")}"
}

// Finishes the paragraph under every set of answers, with a harmless word in place of "clause".
fn could_say_clause_4(bits: Bits) -> Bool {
  source = samples.parsed(paragraph_of(bits, "item"))
  for n in 0..32 {
    pairs = [
      ("on", "yes", "no"),
      ("pay", "fixed", "hourly"),
      ("a", "1", "2"),
      ("b", "1", "2"),
      ("c", "1", "2"),
    ]
    var given = Answers {}
    for at, (name, first, second) in pairs {
      given.typed[name] = if (n >> at) & 1 == 0 { first } else { second }
    }

    text = agreement.finish(source, given) else panic("everything is answered")
    if text.contains("item 4") { return true }
  }

  false
}

test "a template is refused if any answers would put a digit after the word" (bits: Bits) {
  is_refused = refused_at(paragraph_of(bits, "clause")) is not none

  // A plural inside an optional phrase is judged cautiously, and the rest exactly.
  if bits.all(((bit, when)) => when is :always or bit is :word | :digit | :other | :answer) {
    expect is_refused == could_say_clause_4(bits)
  } else {
    expect is_refused or not could_say_clause_4(bits)
  }
}

test "a word and a digit that never meet are accepted" {
  text = each(
    "[if on: this section][if not on: 2 copies]",
    "[if pay is fixed: this section] [if pay is hourly: 2 copies]",
    "this section [if pay is fixed: lasts][if pay is hourly: ends in] 30 days",
    `this section {n: lasts|ends in} 30 days`,
    `[if on: clause {#a}] 30 days`,
    `clause [if on: \4]`,
    `{n: clause|clauses} \4`,
    `clause {n}`,
  )
  expect refused_at("? on yes/no O\n? pay fixed/hourly P\n? n number N\n# A \{#a}\n{text}") is none
}

test "a heading or a note is one, whatever unseen character comes before it" {
  (above, start) = ("? on yes/no On?\n# Extra [if on]\nMore.", each("\n\u{a0}", "\n\u{feff}", "\r"))
  text = "{above}{start}# Fee\nPay.{start}// Never go lower.\n# End"
  expect finished(text, "on=no") == "1. Fee\n\nPay.\n\n2. End\n"
}

test "a page break in the middle of a line doesn't hide a heading" {
  expect finished("# One\nText.\x0c# Two\nText.\n# Three \{#t}\nSee clause \{#t}.")
    == "1. One\n\nText.\n\n2. Two\n\nText.\n\n3. Three\n\nSee clause 3.\n"
  expect finished("? on yes/no On?\n# Extra [if on]\nText.\x0c= SIGNATURES\nSigned.", "on=no")
    == "SIGNATURES\n\nSigned.\n"
}

expect finished("One\x0c\ntwo\n\x0cthree\x0cfour.") == "One two three four.\n"

test "templates that look the same are read the same" (entries: model.Entries) {
  plain = "// A note\n{model.template_text(entries)}One\n// Another\nparagraph.\n"
  var dressed = ""
  for line in plain.lines() {
    (before, after) = (sim.one_of(every_space.char_list()), sim.one_of(every_space.char_list()))

    // A paragraph's own spaces go into the agreement.
    is_prose = line.get(0) is some(first) and first is not '/' | '?' | '#' | '='
    dressed += if is_prose { "{line} " } else { "{before}{line}{after}" }
    dressed += sim.one_of(["\n", "\r\n", "\r", "\x0b", "\u{85}", "\u{2028}", "\u{2029}"])
  }

  expect parse(dressed) == parse(plain)
  expect refused_at("{dressed}]") == plain.count("\n") + 1
}

// All that Unicode's line breaking algorithm has to break at (UAX #14: BK, CR, LF and NL).
const line_breaks = "\n\x0b\x0c\r\u{85}\u{2028}\u{2029}"

test "any line break between two texts ends one line, and a page break ends no other" (
  entries: model.Entries,
) {
  plain = "{model.template_text(entries)}\n{nested}\n\nLast\n]"
  lines = plain.lines()
  var broken: Text = sim.one_of(["", "\x0c", "\u{feff}\x0c"])
  for at, line in lines {
    broken += line
    next = lines.get(at + 1) else break
    ending = "{sim.one_of(line_breaks.char_list())}"
    is_between_texts = not line.is_blank() and not next.is_blank()
    padding = ["", " ", "\x0c", " \x0c "]
    broken += sim.one_of(padding)
    broken += if is_between_texts { ending } else { "\r\n" }
    broken += sim.one_of(padding)
  }

  expect parse(broken.trim_suffix("]")) == parse(plain.trim_suffix("]"))
  expect refused_at(broken) == lines.size
}

test "a question in the middle of a sentence is refused, at the text after it" {
  expect refused_at("The fee is\n? fee dollars Fee?\n\{fee} a month.") == 3
}

test "a question or a note changes no text, wherever it may be put" (entries: model.Entries) {
  text = "{model.template_text(entries)}\n{nested}"
  var mixed = ""
  lines = text.lines()
  for at, line in lines {
    next = lines[at..].first_where(each => not each.starts_with("//")) else ""
    is_prose = next.get(0) is some(first) and first is not '?' | '#' | '='
    mixed += sim.one_of(["", "// A note\n", if is_prose { "" } else { "? q{at} text Q?\n" }])
    mixed += "{line}\n"
  }

  expect parse(mixed).blocks == parse(text).blocks
}

type Line = question | sum | note | blank | clause | title | prose

test "a template is refused just where text directly follows a question" (lines: List<Line>) {
  var text = "= Terms\n", expected: Int? = none
  for at, line in lines {
    text += sim.one_of(["", "    ", "\t"]) + match line {
      :question => "? q{at} yes/no Is it"
      :sum => "? a{at} = $5"
      :note => "// A note"
      :blank => sim.one_of(["", "\u{a0}"])
      :clause => "# Clause"
      :title => "= Title"
      :prose => sim.one_of(["so?", "- $2", "[if on: + $2]", `{on}`, `\# 4`, "\u{a0}and"])
    }

    text += sim.one_of(["\n", "\r\n", "\u{2028}"])
    above = lines[..at].filter(each => each is not :note).last()
    if line is :prose and above is some(:question | :sum) { expected = expected else at + 2 }
  }

  expect refused_at("{text}? on yes/no On?") == expected
}

test "a title's condition drops its own paragraphs, but no clauses" {
  text = "? on yes/no On?\n= HOURLY [if on]\nAs follows.\n# Rates\nTheirs."
  expect finished(text, "on=no") == "1. Rates\n\nTheirs.\n"
}

test "a line that starts like a heading, a question or a note is one, unless it has a backslash" {
  (line, expected) = each(
    ("# 400", "See\n\n1. 400\n"),
    ("= fee", "See\n\nfee\n"),
    ("? a text A", "See\n"),
    ("//example.com", "See\n"),
  )
  expect finished("See\n{line}") == expected
  expect finished("See\n\\{line}") == "See {line}\n"
}

test "a heading may end with brackets that have backslashes" {
  expect finished(`# Notices \[if any\]`) == "1. Notices [if any]\n"
}

test "a backslash gives the next sign as it is, in any kind of block" (picks: List<u8>) {
  signs = ["[if on]", `{#a}`, "[", "]", `{`, `}`, `\`, "x"]
  wanted = "A" + picks.map(pick => signs[Int(pick) % signs.size]).join("")
  var escaped = copy wanted
  for sign in [`\`, "[", "]", `{`, `}`] { escaped = escaped.replace(sign, `\` + sign) }
  for (marker, ending, number) in [
    ("", "", ""),
    ("= ", "", ""),
    ("# ", "", "1. "),
    ("# ", `{#a}`, "1. "),
    ("# ", "[if on]", "1. "),
  ] {
    text = "? on yes/no On?\n\n{marker}{escaped}{ending}"
    expect finished(text, "on=yes") == "{number}{wanted}\n"
  }
}

test "a question's name isn't taken for an amount" {
  expect refused_at("? 1 dollars What is the fee?\n\nThe fee is \{1 in words}.") == 3
  expect refused_at("? 1 dollars What is the fee?\n\nPay \{1} in \{30 in words} days.") is none
}

test "an amount in words may be wrapped, or have extra spaces" {
  text = "A charge of \{$25 in\nwords} applies after \{30\nin words} days, at \{10%  in words}."
  expect finished(text)
    == "A charge of twenty-five dollars ($25.00) applies after thirty (30) days, at ten percent (10%).\n"
}

test "a question's name isn't taken for an amount that's wrapped" {
  expect refused_at("? 1 dollars Fee?\n\n{each("\{1 in\nwords}", "\{1\nin words}")}") == 3
}

const every_kind = """
  ? on yes/no On?
  ? n number N?
  ? 1 dollars Fee?
  ? fee dollars Fee?
  ? share percent Share?
  ? first date First?
  ? c parties Who?
  ? half = 50% of fee
  # A \{#a}
  """

// Each mark that can hold a space, the signs that look at one, and some mistakes.
const phrases = [
  `{30 in words}`,
  `{ $1,025.50 in words }`,
  `{12.5% in words}`,
  `{1 in words}`,
  `{fee in words} {share in words} {n in words}`,
  `{half in words}`,
  `{half in n round weekly payments from first}`,
  `{ c signatures }`,
  `{c Their} {c after they: has got | have got}`,
  `{#a }`,
  `[if not on: , or {fee} ].`,
  `[if c is not several : a [if on: b] ] c`,
  `the " [if on: x] " and "[if on: y ]" {c}'s {c}' s`,
  `a —[if on: b ]— c ( {n} ) {n}. .5 {n} .`,
  `clause \4 \[ \___ \# x`,
  "a\u{a0} b \u{a0}c",
  "clause [if on: 4]",
  "thirty (30)",
  `{30 in figures}`,
  `\ x`,
]

expect phrases.count(phrase => refusal("{every_kind}\n{phrase}") is not none) == 5

type Picks = List<u8> where it.size <= 4

test "wrapping a paragraph, or adding spaces, doesn't change how it's read" (picks: Picks) {
  for phrase in phrases {
    paragraph = "{phrase} {picks.map(pick => phrases[Int(pick) % phrases.size]).join(" ")}"
    var wrapped = ""
    for at, word in paragraph.split(' ').list() {
      if at > 0 {
        wrapped += sim.one_of([" ", "\n", "   ", "\t", " \r\n  ", "\n// A note\n"])
      }

      wrapped += word
    }

    expect samples.accepted("{every_kind}\n{wrapped}")
      == samples.accepted("{every_kind}\n{paragraph}")
  }
}

test "a mark inside a word doesn't hide a typed form" {
  text = each(
    "[if on: C][if not on: Otherwise, c]lause 4 applies.",
    "Wait thir[if on: ty][if not on: teen] (31) days.",
    `Add a penn{n: y|ies} (£2).`,
    "Name: __[if on: __]",
  )
  expect refused_at("? on yes/no On?\n? n number N?\n\n{text}") == 4
}

// Sets the text in marks, with a cut before each character whose bit is set. Some answers join it
// up.
fn cut_by_marks(text: Str, cuts: u16) -> Text {
  var parts: List<Text> = [""]
  for at, char in text.char_list() {
    if (cuts >> at) & 1 == 1 { parts.push("") }
    parts[parts.size - 1].push_char(char)
  }

  var marked = ""
  for part in parts {
    marked += sim.one_of(["[if on: {part}]", "{part}[if not on: x]", "\{n: {part} | x }"])
  }

  marked
}

test "a typed form is refused wherever marks cut it" (cuts: u16, more_cuts: u16) {
  start = "? on yes/no On?\n? n number N?\n\nSee\n"
  for (word, figures) in typed_forms() + [("___", "")] {
    expect refused_at("{start}{cut_by_marks(word, cuts)} {cut_by_marks(figures, more_cuts)}") == 5
  }

  for word in ["claim", "sectors", "__"] {
    expect refused_at("{start}{cut_by_marks(word, cuts)} 4") is none
  }
}

test "a heading's last label is its own, and one before that is a reference" {
  (heading, expected) = each(
    (`# Exceptions to clause {#fee} {#exceptions}`, "2. Exceptions to clause 1"),
    (`# Arbitration clause {#arbitration}`, "2. Arbitration clause"),
  )
  expect finished("# Fee \{#fee}\n{heading}") == "1. Fee\n\n{expected}\n"
}
