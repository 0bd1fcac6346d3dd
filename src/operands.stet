// The amounts, numbers and percentages that something is worked out from. Each one is a name, or is
// written out.
import ./amounts { Currency, Money }
import ./formulas { Formula }
import ./mistakes { Mistake }
import ./numerals { Whole }
import ./percents { Percent }
import ./questions { Kind, Question }

pub type Amount = written(Money) | asked(question: Text, currency: Currency) | worked_out(WorkedOut)
pub type Count = written(Whole) | asked(question: Text)
pub type Share = written(Percent) | asked(question: Text)

// The result of the formula at this position among the template's formulas.
pub data WorkedOut { at: Size, currency: Currency }

// All that an operand can name.
pub data Scope { questions: Map<Text, Question>, worked_out: Map<Text, WorkedOut> = Map() }

// A word that's written out, as $25, 12 or 30% is.
pub type Literal = money(Money) | number(Whole) | percent(Percent)

type Operand = amount(Amount) | count(Count) | share(Share) | other

pub spec fn is_asked_as(name: Text, kind: Kind, declared: Map<Text, Question>) -> Bool {
  declared.get(name) is some(question) and question.name == name and question.kind == kind
}

pub spec fn is_among(used: WorkedOut, formulas: [Formula]) -> Bool {
  formulas.get(used.at) is some(formula) and formula.currency == used.currency
}

pub spec fn Amount.is_declared(self, declared: Map<Text, Question>, formulas: [Formula]) -> Bool {
  match self {
    :written(_) => true
    :asked(question, currency) => is_asked_as(question, :money(currency), declared)
    :worked_out(used) => is_among(used, formulas)
  }
}

pub spec fn Count.is_declared(self, declared: Map<Text, Question>) -> Bool {
  if self is :asked(question) { is_asked_as(question, :number, declared) } else { true }
}

pub spec fn Share.is_declared(self, declared: Map<Text, Question>) -> Bool {
  if self is :asked(question) { is_asked_as(question, :percent, declared) } else { true }
}

// Whether its worked-out amounts are among these formulas, and its questions are under their names.
pub spec fn Scope.fits(self, formulas: [Formula]) -> Bool {
  questions.is_keyed_by_name(@questions)
    and every _, used in @worked_out { is_among(used, formulas) }
}

pub fn Amount.currency(self) -> Currency {
  match self {
    :written(money) => money.currency
    :asked(_, currency) => currency
    :worked_out(formula) => formula.currency
  }
}

pub fn Scope.has(self, name: Str) -> Bool { @questions.has(name) or @worked_out.has(name) }

pub fn Scope.amount(self, word: Str) -> Amount {
  claim every formulas: List<Formula> {
    if succeeds and @fits(formulas) { result.is_declared(@questions, formulas) }
  }

  :amount(amount) = @operand(word) else fail Mistake { message: "'{word}' isn't an amount" }
  amount
}

pub fn Scope.count(self, word: Str) -> Count {
  :count(count) = @operand(word) else fail Mistake { message: "'{word}' isn't a number" }
  count
}

pub fn Scope.share(self, word: Str) -> Share {
  :share(share) = @operand(word) else fail Mistake { message: "'{word}' isn't a percentage" }
  share
}

pub fn Scope.date_question(self, word: Str) -> Text {
  if @questions.get(word)?.kind is not some(:date) {
    fail Mistake { message: "'{word}' isn't a date question" }
  }

  word
}

fn Scope.operand(self, word: Str) -> Operand {
  if @written_out(word) is some(literal) {
    return match literal {
      :money(money) => :amount(:written(money))
      :number(number) => :count(:written(number))
      :percent(percent) => :share(:written(percent))
    }
  }

  if not questions.is_name(word) {
    fail Mistake { message: "'{word}' isn't a name, or written out as $25, 30% or 12 is" }
  }

  if @worked_out.get(word) is some(formula) { return :amount(:worked_out(formula)) }
  match questions.find(@questions, word).kind {
    :money(currency) => :amount(:asked(word, currency))
    :number => :count(:asked(word))
    :percent => :share(:asked(word))
    :text | :date | :choice(_) | :parties => :other
  }
}

// Returns none if the word isn't written out, and refuses one that could also mean a name.
pub fn Scope.written_out(self, word: Str) -> Literal? {
  literal = try read_literal(word)
  if @has(word) {
    fail Mistake { message: "'{word}' is both a number and a question, so rename the question" }
  }

  literal
}

fn read_literal(word: Str) -> Literal? {
  if Currency.all.first_where(currency => word.starts_with(currency.symbol)) is some(currency) {
    return :money(try amounts.read_money(word, currency))
  }

  if word.ends_with("%") { return :percent(try percents.read(word)) }
  :number(try amounts.read_number(word))
}
