import ./grammar { Party }
import ./samples { finished }

// Neither has a pronoun.
const ann = Party { name: "Ann" }
const bo = Party { name: "Bo" }

test "every clause is chosen, for two clients" {
  expect finished(samples.text, "secret=yes years=1 fee=20 court=yes", [ann, bo]) == """
    Agreement

    Ann and Bo hire us, at the fee in clause 2.

    1. Secrets

    We keep their secrets for one (1) year.

    2. Fee

    The fee is twenty dollars ($20.00) despite clause 1.

    2.1 Injunction

    A court may enforce clause 1.

    """
}

test "a dropped clause needs no answers, and leaves no trace" {
  expect finished(samples.text, "secret=no years=junk fee=20 court=no", [ann]) == """
    Agreement

    Ann hires us, at the fee in clause 1.

    1. Fee

    The fee is twenty dollars ($20.00).

    """
}

test "a blank, an undecided clause or a reference to a dropped one stops the agreement" {
  expect finished(samples.text, "secret=no fee=20 court=no") is none
  expect finished(samples.text, "secret=no court=no", [ann]) is none
  expect finished(samples.text, "secret=no fee=twenty court=no", [ann]) is none
  expect finished(samples.text, "secret=no fee=20", [ann]) is none
  expect finished(samples.text, "secret=no fee=20 court=yes", [ann]) is none

  // Ann has no pronoun.
  expect finished(samples.text, "secret=yes years=1 fee=20 court=no", [ann]) is none
}

// Finishes a text in which `on` holds, `off` doesn't, and the client's name ends with a period.
fn with_phrases(text: Str) -> Text? {
  asked = "? on yes/no On?\n? off yes/no Off?\n? client parties Who?\n\n"
  finished(asked + text, "on=yes off=no n=5", [Party { name: "Inc." }])
}

test "spaces and periods are right with or without a phrase" {
  (text, expected) = each(
    ("a [if off: b] c", "a c"),
    ("a [if on: b] c", "a b c"),
    ("[if off: A.] B [if off: c].", "B."),
    ("a [if off: b][if on: c] d", "a c d"),
    ("a [if on: , b] (c [if off: d])", "a, b (c)"),
    (`a {client: |jointly} b{client: |s}`, "a b"),
    (`For {client}. {client}, a`, "For Inc. Inc., a"),
    ("a\n\n[if off: b]\n\nc", "a\n\nc"),
  )
  expect with_phrases(text) == "{expected}\n"
}

test "a decimal point isn't taken for the end of a sentence" {
  expect with_phrases("It accrues. [if on: .5% is added.]") == "It accrues. .5% is added.\n"
  expect with_phrases("? n number N?\n\nAdd [if on: .\{n}%]") == "Add .5%\n"
}

test "a phrase that's kept reads as if it had no marks" (picks: List<(u8, Bool)>) {
  words = ["a", "end.", ".5%", ".NET", ".é", "1.5", "(b)", "\"c\"", "“d”", "’27", "-3", "—", "$5,"]
  var plain = "Start", marked = "Start"
  for (pick, is_optional) in picks {
    word = words[Int(pick) % words.size]
    plain += " {word}"
    marked += if is_optional { " [if on: {word}]" } else { " {word}" }
  }

  expect with_phrases(marked) == "{plain}\n"
}

test "a dropped phrase leaves no space inside quotes or brackets" {
  expect with_phrases(`the "Services [if off: and Goods]" ([if off: all] work)`)
    == "the \"Services\" (work)\n"
}

test "a phrase that's dropped reads as if it had never been there" (first: u8, last: u8) {
  signs = [
    ("(", ")"),
    (`\[`, `\]`),
    ("\"", "\""),
    ("'", "'"),
    ("“", "”"),
    ("‘", "’"),
    ("(\"", "\")"),
    ("x—", "—y"),
    ("", "?"),
    ("", "!"),
    ("", "."),
    ("", ","),
    ("", "'s"),
    ("", "’s"),
    ("— ", " —"),
    ("\"x\" ", " \"y\""),
  ]
  (before, after) = ("[if off: b] ".repeat(first % 3), " [if off: d]".repeat(last % 3))
  for (opening, closing) in signs {
    for word in ["c", "[if on: c]", `{client: c|cs}`] {
      expect with_phrases("a {opening}{before}{word}{after}{closing} e")
        == with_phrases("a {opening}c{closing} e")
    }
  }
}

// A clause of a generated template. It refers to another, in a phrase that may be optional.
data Clause { step: u8, switch: Switch?, target: u8, phrase: Switch? }
type Switch = a | b | c

fn template_text(clauses: [Clause], depths: [Int]) -> Text {
  var text = "? a yes/no A?\n? b yes/no B?\n? c yes/no C?\n= Title\n"
  for at, clause in clauses {
    text += "{"#".repeat(depths[at])} C{at} \{#c{at}}"
    if clause.switch is some(switch) { text += " [if {switch.name}]" }
    reference = "C{Int(clause.target) % clauses.size} is \{#c{Int(clause.target) % clauses.size}}"
    text += if clause.phrase is some(switch) {
      "\n[if {switch.name}: {reference}]\n"
    } else {
      "\n{reference}\n"
    }
  }

  text
}

// The model works on the generated clauses, and numbers each one by counting those before it.
fn model(clauses: [Clause], depths: [Int], on: [Switch]) -> Text? {
  var parents = List<Int?>(), labels = List<Text?>()
  for at, clause in clauses {
    parent = depths[..at].find_last_where(depth => depth < depths[at])
    prefix: Text? = if parent is some(up) { labels[up].map(label => "{label}.") } else { "" }
    var position = 1
    for before in 0..at {
      if parents[before] == parent and labels[before] is not none { position += 1 }
    }

    parents.push(parent)
    labels.push(
      if is_on(clause.switch, on) { prefix.map(start => "{start}{position}") } else { none }
    )
  }

  var text = "Title\n"
  for at, clause in clauses {
    label = labels[at] else continue
    text += "\n{label}{if depths[at] == 1 { "." } else { "" }} C{at}\n"
    target = Int(clause.target) % clauses.size
    if is_on(clause.phrase, on) { text += "\nC{target} is {try labels[target]}\n" }
  }

  text
}

fn is_on(switch: Switch?, on: [Switch]) -> Bool { on.has(switch else return true) }

test "numbers and references match a plain model" (clauses: List<Clause>, on: List<Switch>) {
  var depths = List<Int>()
  for clause in clauses {
    depths.push(1 + Int(clause.step) % ((depths.last() else 0) + 1))
  }

  pairs = Switch.all.map(switch => "{switch.name}={if on.has(switch) { "yes" } else { "no" }}")
  expect finished(template_text(clauses, depths), pairs.join(" ")) == model(clauses, depths, on)
}

const services: [u8] = embed "../examples/services.txt"

// Follows each of its references to a heading, by the words that come before the reference.
test "the sample template's references lead to the right clauses, whatever is chosen" {
  source = template.parse(services.utf8() else panic("it's text"))
  switches = ["takes_deposit", "late_fees", "confidential", "injunction"]
  chosen = switches.map(name => "{name}={each("yes", "no")}").join(" ")
  var given = samples.answered(
    ["Ann", "Bo"][..each(1, 2)],
    "{chosen} billing={each("fixed", "hourly")} start=2027-03-01 services=design fee=1 rate=2 deposit=3 pay_days=4 secret_years=5 notice_days=6 state=Ohio",
  )
  given.parties["provider"] = [Party { name: "Acme" }]
  given.parties["client"][0].pronoun = :she

  agreed = finish(source, given)
  expect (agreed is none) == chosen.contains("confidential=no injunction=yes")
  text = agreed else return
  expect not [`{`, "[", "  ", " .", " ,", ".."].any(mark => text.contains(mark))
  for (lead, heading) in [
    ("services in clause ", "Services"),
    ("fees in clause ", "Fees"),
    ("deposit in clause ", "Deposit"),
    ("paid as clause ", "Invoices"),
    ("owed under clause ", "Payment"),
    ("breach of clause ", "Confidentiality"),
  ] {
    rest = text.cut_text(lead).1 else continue
    number = (rest.words().first() else "").trim_suffix(",").trim_suffix(".")
    expect text.contains("\n{number} {heading}\n") or text.contains("\n{number}. {heading}\n")
  }
}

test "a waiver that's set in capitals has its pronouns in capitals" {
  waiver = `{client THEY} {client after they: WAIVES|WAIVE} {client THEIR} RIGHTS FOR {client THEMSELVES}. PAY {client THEM} WHAT IS {client THEIRS}. {client Their} word binds {client them}.`
  text = "? client parties Who?\n\n{waiver}"
  she = Party { ..ann, pronoun: :she }
  expect finished(text, clients: [she])
    == "SHE WAIVES HER RIGHTS FOR HERSELF. PAY HER WHAT IS HERS. Her word binds her.\n"
  expect finished(text, clients: [Party { name: "Acme", pronoun: :it }])
    == "IT WAIVES ITS RIGHTS FOR ITSELF. PAY IT WHAT IS ITS. Its word binds it.\n"
  expect finished(text, clients: [she, bo])
    == "THEY WAIVE THEIR RIGHTS FOR THEMSELVES. PAY THEM WHAT IS THEIRS. Their word binds them.\n"
}

const pen_line = "______________________________"

test "signature blocks in one paragraph have lines of their own, with no blank one" {
  source =
    template.parse("? p parties P?\n? c parties C?\n\nSigned:\n\{p signatures}\n\{c signatures}")
  given = Answers { parties: Map.of_pairs([("p", [ann]), ("c", [bo])]) }

  expect finish(source, given) == "Signed:\n{pen_line}\nAnn\n{pen_line}\nBo\n"
}

test "punctuation that closes up to a signature block stays on its last line" {
  (text, ending) = each(
    (`{client signatures} [if off: and others]. Next`, "Inc. Next"),
    (`{client signatures}. Next`, "Inc. Next"),
    (`{client signatures} [if on: , by its agent]`, "Inc., by its agent"),
  )
  expect with_phrases(text) == "{pen_line}\n{ending}\n"
}

table Item   | mark: Str                              | text: Str {
  word       | "x"                                    | "x"
  names      | `{client}`                             | "Ann"
  nothing    | `{client: |s}`                         | ""
  signatures | `{client signatures}`                  | "______________________________\nAnn"
  schedule   | `{$1 in 1 weekly payments from first}` | "Payment 1 of 1: $1.00, due March 1, 2027\nTotal: $1.00"
}

type Gap = touching | space | wrapped
type Phrase = plain | kept | dropped

test "a gap is a line break just beside a schedule or signatures" (
  items: List<(Gap, Item, Phrase)>,
  is_heading: Bool,
) {
  var marked: Text = if is_heading { "= x" } else { "x" }
  var expected = "x", last = Item.word, has_gap = false
  for (gap, item, phrase) in items {
    marked += ["", " ", if is_heading { "  " } else { "\n" }][Int(gap)]
    marked += ["{item.mark}", "[if on: {item.mark}]", "[if not on: y {item.mark} ]"][Int(phrase)]
    has_gap = has_gap or gap is not :touching
    if phrase is :dropped or item is :nothing { continue }
    if has_gap {
      expected += if item.text.has('\n') or last.text.has('\n') { "\n" } else { " " }
    }

    expected += item.text
    (last, has_gap) = (item, false)
  }

  text = "? on yes/no O?\n? client parties C?\n? first date D?\n\n{marked}"
  expect finished(text, "on=yes first=2027-03-01", [ann]) == "{expected}\n"
}

const payment_sample: [u8] = embed "../examples/payments.txt"

test "the second sample template works out its amounts, whatever is chosen" {
  source = template.parse(payment_sample.utf8() else panic("it's text"))
  (clients, choices, price, balance, late_fee) = each(
    (1, "has_extras=no takes_deposit=no", "$5,000.00", "$5,000.00", "$100.00"),
    (1, "has_extras=yes takes_deposit=no", "$5,241.50", "$5,241.50", "$103.62"),
    (2, "has_extras=no takes_deposit=yes", "$5,150.00", "$4,506.25", "$92.59"),
    (2, "has_extras=yes takes_deposit=yes", "$5,391.50", "$4,717.56", "$95.76"),
  )
  (plan, second) =
    each(("weekly", "February 7"), ("monthly", "February 28"), ("quarterly", "April 30"))
  var given = samples.answered(
    ["Ann", "Bo"][..clients],
    "{choices} plan={plan} fee=5,000 hours=3 rate=80.50 share=12.5 count=2 first=2027-01-31",
  )
  given.parties["provider"] = [Party { name: "Acme" }]

  text = finish(source, given) else panic("it's ready")
  expect not [`{`, "[", "  ", " .", " ,", ".."].any(mark => text.contains(mark))
  expect text.contains("({price}). It covers") and text.contains("({late_fee}) is added")
  expect text.contains("as follows:\n\nPayment 1 of 2: ")
  expect text.contains(", due {second}, 2027\nTotal: {balance}\n\n")
}

// Fills each paragraph's lines up to this many columns.
fn rewrapped(text: Str, columns: Int) -> Text {
  paragraphs = text.split_text("\n\n").map(paragraph => {
    if paragraph[0] is '#' | '=' | '?' | '/' { return Text(paragraph) }
    var lines = List<Text>()
    for word in paragraph.words() {
      if edit lines.last() is some(line) and line.size + 1 + word.size <= columns {
        line += " {word}"
      } else {
        lines.push(word)
      }
    }

    lines.join("\n")
  })

  paragraphs.join("\n\n")
}

test "the sample templates are the same once they're rewrapped" {
  text = [services, payment_sample][each(0, 1)].utf8() else panic("it's text")
  expect template.parse(rewrapped(text, each(1, 60, 65, 70, 72))) == template.parse(text)
}
