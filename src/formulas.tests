import ./amounts { Money }
import ./samples { refusal }

const asked = "? fee dollars Fee?\n? on yes/no On?\n"

fn formulas_in(lines: Str) -> List<Formula> { samples.parsed("{asked}{lines}\n\nText.").formulas }

test "a term is an amount, a percentage of one, or a number of them" {
  terms = formulas_in("? a = $1,000.5 - 30% of fee + 12 x fee")[0].terms
  expect terms.map(term => (term.sign, term.scale, term.amount)) == [
    (:plus, :whole, :written(Money { currency: :dollars, units: 1000, coins: 50 })),
    (:minus, :share(:written(3000)), :asked("fee", :dollars)),
    (:plus, :times(:written(12)), :asked("fee", :dollars)),
  ]
}

test "a term has the conditions of every phrase around it" {
  lines = "? who parties Who?\n? a = fee[if on: + $1 [if who is one:- $2] + $3] - $4"
  expect formulas_in(lines)[0].terms
      .map(term => term.conditions.map(condition => condition.subject.question).join(" "))
    == ["", "on", "on who", "on", ""]
}

test "a formula comes after those that it uses, wherever its line is" {
  formulas = formulas_in("? c = b + a\n\nText.\n? a = fee\n? b = late + a\n? late dollars Late?")
  expect formulas.map(formula => formula.name) == ["a", "b", "c"]
  expect formulas[2].terms[0].amount == :worked_out(WorkedOut { at: 1, currency: :dollars })
}

test "a name may be a word that joins operands, or have a hyphen" {
  terms = formulas_in("? x number X?\n? of dollars Of?\n? a-b = x x of\n? c = of - a-b")[1].terms
  expect terms.map(term => term.sign) == [:plus, :minus]
}

test "a faulty line is refused, even if no text uses it" {
  (line, message) = each(
    ("? a = fee [if on: + €5]", "'a' mixes dollars and euros"),
    ("? a = fee + b\n? b = 5% of £1", "'a' mixes dollars and pounds"),
    ("? a = fee + a", "'a' depends on itself"),
    ("? a = fee [if on: + a]", "'a' depends on itself"),
    ("? a = b + fee\n? b = 10% of a", "'a' depends on itself"),
    ("? a = fee - tip", "no question is named 'tip'"),
    ("? a = fee [if on: - tip]", "no question is named 'tip'"),
    ("? a = fee [if off: - fee]", "no question is named 'off'"),
    ("? a = fee of fee", "'fee' isn't a percentage"),
    ("? a = 5 of fee", "'5' isn't a percentage"),
    ("? a = b x fee\n? b = fee", "'b' isn't a number"),
    ("? a = fee x 2", "'fee' isn't a number"),
    ("? a = fee + 5", "'5' isn't an amount"),
    ("? a = fee [if on: + on]", "'on' isn't an amount"),
    ("? a = 101% of fee", "'101%' isn't a name"),
    ("? a = 1.5 x fee", "'1.5' isn't a name"),
    ("? a = 2 x fee\n? 2 number Two?", "'2' is both"),
    ("? fee = $5", "the name 'fee' is used twice"),
    ("? a = $5 - $10", "a would be below zero"),
    ("? a! = $5", "a name has only"),
    ("? a =", "a term is missing"),
    ("? a = [if on: fee]", "a term is missing"),
    ("? a = fee + [if on: fee]", "a term is missing"),
    ("? a = 10% of", "a term is missing"),
    ("? a = fee +fee", "join terms"),
    ("? a = fee [if on: fee]", "join terms"),
    ("? a = 2 x 10% of fee", "join terms"),
    ("? a = fee [if on + fee]", "write an optional term"),
    ("? a = fee [if on: + fee", "an optional phrase has no closing ]"),
    ("? a = fee]", "this ] closes nothing"),
  )
  expect refusal(asked + line + each("", "\n\nText.")) is some(e)
    and e.line == 3
    and e.message.starts_with(message)
}

test "of two lines with one name, the later is refused" {
  expect refusal("? a = $1\n? a {each("= $2", "dollars A?")}")
    == Error { line: 2, message: "the name 'a' is used twice" }
}

expect refusal("? c = a\n? a = b\n? b = a") == Error { line: 2, message: "'a' depends on itself" }

test "a damaged line is read or refused, and never crashes" (position: u8, put: Text, cut: u8) {
  line = "? a = 2 x fee [if on: - 10% of $5 [if not on: + fee]] + $1,000.50"
  at = Int(position) % line.size
  _ = refusal(asked + line[..at] + put + line[min(at + Int(cut) % 8, line.size)..])
}
