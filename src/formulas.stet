// Reads the lines that work out an amount, such as "? balance = fee - deposit".
import graph
import scan { Scanner }
import ./amounts { Currency }
import ./answers { Answers }
import ./arithmetic
import ./mistakes { Error, Mistake }
import ./operands { Amount, Count, Scope, Share, WorkedOut }
import ./phrases { Phrases }
import ./questions { Condition, Question }
import ./worksheet

pub data Formula { name: Text, currency: Currency, terms: List<Term> }

// `conditions` are those of the optional phrases around the term, the outermost first.
pub data Term { conditions: List<Condition>, sign: Sign, scale: Scale, amount: Amount }

pub type Sign = plus | minus
pub type Scale = whole | share(Share) | times(Count)

// What follows a formula's "=". It isn't read at once, since it may name what's further down.
pub data RawFormula { line: Int, text: Text }

// A term whose operands haven't been looked up yet.
data RawTerm { conditions: List<Condition>, sign: Sign, scale: RawScale, amount: Text }
type RawScale = whole | share(Text) | times(Text)

const spaces = ascii_set(" \t")
const word_ends = ascii_set(" \t[]")

// Each term is in its formula's currency, and has only questions of the right kinds and earlier
// formulas.
pub spec fn are_declared(formulas: [Formula], declared: Map<Text, Question>) -> Bool {
  every at, formula in formulas {
    every term in formula.terms {
      term.amount.currency() == formula.currency and term.is_declared(declared, formulas[..at])
    }
  }
}

pub spec fn Term.is_declared(self, declared: Map<Text, Question>, earlier: [Formula]) -> Bool {
  (every condition in @conditions { questions.is_decidable(condition, declared) })
    and @amount.is_declared(declared, earlier)
    and match @scale {
      :whole => true
      :share(share) => share.is_declared(declared)
      :times(count) => count.is_declared(declared)
    }
}

pub spec fn are_in_order(formulas: [Formula]) -> Bool {
  every at, formula in formulas {
    every term in formula.terms {
      if term.amount is :worked_out(used) { used.at < at }
    }
  }
}

pub spec fn start_without_faults(formulas: [Formula]) -> Bool {
  every at in 0..formulas.size { not arithmetic.is_faulty_amount(at, formulas, Answers {}) }
}

spec fn are_decidable(terms: [RawTerm], declared: Map<Text, Question>) -> Bool {
  every term in terms {
    every condition in term.conditions { questions.is_decidable(condition, declared) }
  }
}

// Returns the formulas so that each comes after those that it uses, and adds them to the scope.
pub fn parse_all(raw_formulas: Map<Text, RawFormula>, edit scope: Scope) -> List<Formula> {
  proved require scope.fits([])
  claim identical(scope.questions, old scope.questions)
  claim if succeeds {
    scope.fits(result)
      and are_declared(result, scope.questions)
      and are_in_order(result)
      and start_without_faults(result)
  }

  var raw_terms = Map<Text, List<RawTerm>>()
  for name, raw in raw_formulas {
    invariant every _, terms in raw_terms { are_decidable(terms, scope.questions) }

    raw_terms[name] = read_terms(raw.text, scope.questions) catch e {
      fail Error { line: raw.line, message: e.message }
    }
  }

  var formulas = List<Formula>()
  for name in in_order_of_use(raw_terms, raw_formulas) {
    invariant scope.fits(formulas) and are_declared(formulas, scope.questions)

    formula = look_up(name, raw_terms[name], scope) catch e {
      fail Error { line: raw_formulas[name].line, message: e.message }
    }

    scope.worked_out[name] = WorkedOut { at: formulas.size, currency: formula.currency }
    formulas.push(formula)
  }

  // A formula that's faulty with no answers has no field that could say so.
  for at, outcome in worksheet.work_out(formulas, Answers {}) {
    if outcome is :faulty(fault) {
      fail Error { line: raw_formulas[formulas[at].name].line, message: fault.reason() }
    }
  }

  formulas
}

fn read_terms(text: Str, declared: Map<Text, Question>) -> List<RawTerm> {
  proved require questions.is_keyed_by_name(declared)
  claim if succeeds { are_decidable(result, declared) }

  var input = scan.new(text), around = Phrases(:sum)
  var terms: List<RawTerm> = [read_term(edit input, [], :plus)]
  while input.skip_to_token() is not none {
    if around.eat_bracket(edit input, declared) { continue }
    sign: Sign = match read_word(edit input) {
      "+" => :plus
      "-" => :minus
      else => fail Mistake { message: "join terms by + or -, with spaces around the sign" }
    }

    terms.push(read_term(edit input, around.open, sign))
  }

  around.check_closed()
  terms
}

// A word's place says what it is, so a question may be named "of" or "x".
fn read_term(edit input: Scanner, conditions: [Condition], sign: Sign) -> RawTerm {
  first = read_operand(edit input)
  var ahead = input
  scale: RawScale = match read_word(edit ahead) {
    "of" => :share(first)
    "x" => :times(first)
    else => return RawTerm { conditions, sign, scale: :whole, amount: first }
  }

  input = ahead
  RawTerm { conditions, sign, scale, amount: read_operand(edit input) }
}

fn read_operand(edit input: Scanner) -> Text {
  word = read_word(edit input)
  if word.is_empty() {
    fail Mistake { message: "a term is missing, as in: ? name = fee [if extra: + 10% of fee]" }
  }

  word
}

fn read_word(edit input: Scanner) -> Text {
  input.skip_while(spaces)
  input.eat_until_one_of(word_ends)
}

fn in_order_of_use(
  raw_terms: Map<Text, List<RawTerm>>,
  raw_formulas: Map<Text, RawFormula>,
) -> List<Text> {
  var edges = List<(Text, Text)>()
  for name, terms in raw_terms {
    for term in terms {
      if term.scale is :share(word) | :times(word) and raw_terms.has(word) {
        edges.push((name, word))
      }

      if raw_terms.has(term.amount) { edges.push((name, term.amount)) }
    }
  }

  match graph.dependency_order(raw_terms.keys(), edges) {
    :sorted(names) => names
    :cycle(names) => {
      first = names.min_by(name => raw_formulas[name].line) else panic("a cycle isn't empty")
      fail Error { line: raw_formulas[first].line, message: "'{first}' depends on itself" }
    }
  }
}

fn look_up(name: Str, raw_terms: [RawTerm], scope: Scope) -> Formula {
  proved require are_decidable(raw_terms, scope.questions)
  claim if succeeds {
    every term in result.terms { term.amount.currency() == result.currency }
  }

  claim every earlier: List<Formula> {
    if succeeds and scope.fits(earlier) {
      every term in result.terms { term.is_declared(scope.questions, earlier) }
    }
  }

  var terms = List<Term>()
  for term in raw_terms {
    scale: Scale = match term.scale {
      :whole => :whole
      :share(word) => :share(scope.share(word))
      :times(word) => :times(scope.count(word))
    }

    amount = scope.amount(term.amount)
    terms.push(Term { conditions: term.conditions, sign: term.sign, scale, amount })
  }

  currency = terms[0].amount.currency()
  if terms.first_where(term => term.amount.currency() != currency) is some(other) {
    fail Mistake { message: "'{name}' mixes {currency.name} and {other.amount.currency().name}" }
  }

  Formula { name, currency, terms }
}
