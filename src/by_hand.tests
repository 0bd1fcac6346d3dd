// Templates that type a blank, a clause number or an amount by hand.
import sim
import unicode
import ./agreement
import ./answers { Answers }
import ./samples { every_space, refused_at }

// Each form as its word and its figures.
fn typed_forms() -> List<(Text, Text)> {
  var forms: List<(Text, Text)> = [("§", "4"), ("§§", "12.1"), ("percent", "(.5%)")]
  for word in "clause subclause section subsection paragraph subparagraph article".words() {
    forms += [("{word}", "4"), ("{word}s", "12.1")]
  }

  for word in ["percent", "dollars", "euro", "thirty", "forty-five"] {
    forms += [("{word}", "(15%)"), ("{word}", "(€15)")]
  }

  forms
}

// ---- Forms in plain text ----

const punctuation = "\"'(“”‘’«»„‹—–-/*_.,;:!¿•…<\u{a0}"

test "a typed form is refused however it's set, unless it has a backslash" (capitals: u16) {
  for (word, figures) in typed_forms() {
    var cased = ""
    for at, char in word.char_list() {
      cased.push_char(if (capitals >> at) & 1 == 1 { unicode.upper_char(char) } else { char })
    }

    lead = "{sim.one_of(["", "See ", "See"])}{sim.one_of(punctuation.char_list())}{cased}"
    gap = List.filled_by(1 + Sim.below(2), _ => "{sim.one_of(every_space.char_list())}").join("")
    (above, opening, closing) = sim.one_of([
      ("# A", "x ", "."),
      ("# A", "## ", ""),
      ("# A", "= ", ""),
      ("? on yes/no On?", "[if on: ", "]"),
    ])
    expect refused_at("{above}\n\n{opening}{lead}{gap}{figures}{closing}") == 3
    expect refused_at("{above}\n\n{opening}{lead}{gap}\\{figures}{closing}") is none
    expect refused_at("? n number N?\n\n\{n: x|{lead}{gap}{figures}}") == 3
  }
}

test "text that only resembles a typed form is accepted" {
  text = each(
    "particle 3",
    "intersection 3",
    "éarticle 3",
    "sectional 3",
    "section. 2 copies",
    "section, 2 copies",
    "section (2)",
    "section A",
    "clause4",
    "§ A",
    "percent 15",
    "percentage (15%)",
    "percent (net)",
    "someone (1)",
    "section\n\n2 copies",
    `\§ 1`,
    "// clause 4\nx",
    "? on yes/no Keep clause 4?\n\nx",
  )
  expect refused_at(text) is none
}

expect refused_at("# Fees\nThe fee is due\nas clause 1 says.") == 3

// ---- Forms that marks keep apart ----

test "a mark between a word and its figures doesn't hide them" {
  text = each(
    "See clause [if on: 4].",
    `See clause [if on: {#a}][if not on: 4].`,
    "See [if on: clause][if not on: item] 4.",
    `See {n: clause|clauses} 4.`,
    `See Clause{n: |s} 4.`,
    `See clause {n: 4|5}.`,
    "Add ten percent [if on: (15%)].",
  )
  expect refused_at("? on yes/no On?\n? n number N?\n# A \{#a}\n{text}") == 4
}

test "a word and a digit that never meet are accepted" {
  text = each(
    "[if on: this section][if not on: 2 copies]",
    "[if pay is fixed: this section] [if pay is hourly: 2 copies]",
    "this section [if pay is fixed: lasts][if pay is hourly: ends in] 30 days",
    `this section {n: lasts|ends in} 30 days`,
    `[if on: clause {#a}] 30 days`,
    `clause [if on: \4]`,
    `{n: clause|clauses} \4`,
    `clause {n}`,
  )
  expect refused_at("? on yes/no O\n? pay fixed/hourly P\n? n number N\n# A \{#a}\n{text}") is none
}

type Bit = word | digit | other | answer | word_or_other | other_or_digit | nothing_or_other
type When = always | on | not_on | fixed | hourly
type Bits = List<(Bit, When)> where it.size <= 6

fn paragraph_of(bits: Bits, word: Str) -> Text {
  parts = bits.map(((bit, when)) => {
    text: Text = match bit {
      :word => word
      :digit => "4"
      :other => "x"
      :answer => `{pay}`
      :word_or_other => "\{a: {word}|x}"
      :other_or_digit => `{b: x|4}`
      :nothing_or_other => `{c: |x}`
    }

    condition = ["", "on", "not on", "pay is fixed", "pay is hourly"][Int(when)]
    if when is :always { text } else { "[if {condition}: {text}]" }
  })

  "? on yes/no O\n? pay fixed/hourly P\n? a number A\n? b number B\n? c number C\n\nSee {parts.join(" ")}"
}

// Finishes the paragraph under every set of answers, with a harmless word in place of "clause".
fn could_say_clause_4(bits: Bits) -> Bool {
  source = samples.parsed(paragraph_of(bits, "item"))
  for n in 0..32 {
    pairs = [
      ("on", "yes", "no"),
      ("pay", "fixed", "hourly"),
      ("a", "1", "2"),
      ("b", "1", "2"),
      ("c", "1", "2"),
    ]
    var given = Answers {}
    for at, (name, first, second) in pairs {
      given.typed[name] = if (n >> at) & 1 == 0 { first } else { second }
    }

    text = agreement.finish(source, given) else panic("everything is answered")
    if text.contains("item 4") { return true }
  }

  false
}

test "a template is refused if any answers would put a digit after the word" (bits: Bits) {
  is_refused = refused_at(paragraph_of(bits, "clause")) is not none

  // A plural inside an optional phrase is judged cautiously, and the rest exactly.
  if bits.all(((bit, when)) => when is :always or bit is :word | :digit | :other | :answer) {
    expect is_refused == could_say_clause_4(bits)
  } else {
    expect is_refused or not could_say_clause_4(bits)
  }
}

// ---- Forms that marks cut up ----

test "a mark inside a word doesn't hide a typed form" {
  text = each(
    "[if on: C][if not on: Otherwise, c]lause 4 applies.",
    "Wait thir[if on: ty][if not on: teen] (31) days.",
    `Add a penn{n: y|ies} (£2).`,
    "Name: __[if on: __]",
  )
  expect refused_at("? on yes/no On?\n? n number N?\n\n{text}") == 4
}

// Sets the text in marks, with a cut before each character whose bit is set. Some answers join it
// up.
fn cut_by_marks(text: Str, cuts: u16) -> Text {
  var parts: List<Text> = [""]
  for at, char in text.char_list() {
    if (cuts >> at) & 1 == 1 { parts.push("") }
    parts[parts.size - 1].push_char(char)
  }

  var marked = ""
  for part in parts {
    marked += sim.one_of(["[if on: {part}]", "{part}[if not on: x]", "\{n: {part} | x }"])
  }

  marked
}

test "a typed form is refused wherever marks cut it" (cuts: u16, more_cuts: u16) {
  start = "? on yes/no On?\n? n number N?\n\nSee\n"
  for (word, figures) in typed_forms() + [("___", "")] {
    expect refused_at("{start}{cut_by_marks(word, cuts)} {cut_by_marks(figures, more_cuts)}") == 5
  }

  for word in ["claim", "sectors", "__"] {
    expect refused_at("{start}{cut_by_marks(word, cuts)} 4") is none
  }
}
