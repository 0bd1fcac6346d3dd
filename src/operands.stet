// The amounts, numbers and percentages that something is worked out from. Each one is a name, or is
// written out.
import ./amounts { Currency, Money }
import ./numerals { Whole }
import ./percents { Percent }
import ./questions { Mistake, Question }

pub type Amount = written(Money) | asked(question: Text, currency: Currency) | worked_out(WorkedOut)
pub type Count = written(Whole) | asked(question: Text)
pub type Share = written(Percent) | asked(question: Text)

// The result of the formula at this position among the template's formulas.
pub data WorkedOut { at: Size, currency: Currency }

// All that an operand can name.
pub data Scope { questions: Map<Text, Question>, worked_out: Map<Text, WorkedOut> = Map() }

type Operand = amount(Amount) | count(Count) | share(Share) | other

pub fn Amount.currency(self) -> Currency {
  match self {
    :written(money) => money.currency
    :asked(_, currency) => currency
    :worked_out(formula) => formula.currency
  }
}

pub fn Scope.has(self, name: Str) -> Bool { @questions.has(name) or @worked_out.has(name) }

pub fn Scope.amount(self, word: Str) -> Amount {
  :amount(amount) = @operand(word) else fail Mistake { message: "'{word}' isn't an amount" }
  amount
}

pub fn Scope.count(self, word: Str) -> Count {
  :count(count) = @operand(word) else fail Mistake { message: "'{word}' isn't a number" }
  count
}

pub fn Scope.share(self, word: Str) -> Share {
  :share(share) = @operand(word) else fail Mistake { message: "'{word}' isn't a percentage" }
  share
}

pub fn Scope.date_question(self, word: Str) -> Text {
  if @questions.get(word)?.kind is not some(:date) {
    fail Mistake { message: "'{word}' isn't a date question" }
  }

  word
}

fn Scope.operand(self, word: Str) -> Operand {
  if written_out(word) is some(operand) {
    if @has(word) { fail both_number_and_name(word) }
    return operand
  }

  if not questions.is_name(word) {
    fail Mistake { message: "'{word}' isn't a name, or written out as $25, 30% or 12 is" }
  }

  if @worked_out.get(word) is some(formula) { return :amount(:worked_out(formula)) }
  match questions.find(@questions, word).kind {
    :money(currency) => :amount(:asked(word, currency))
    :number => :count(:asked(word))
    :percent => :share(:asked(word))
    :text | :date | :choice(_) | :parties => :other
  }
}

pub fn both_number_and_name(word: Str) -> Mistake {
  Mistake { message: "'{word}' is both a number and a question, so rename the question" }
}

fn written_out(word: Str) -> Operand? {
  if Currency.all.first_where(currency => word.starts_with(currency.symbol)) is some(currency) {
    return :amount(:written(try amounts.read_money(word, currency)))
  }

  if word.ends_with("%") { return :share(:written(try percents.read(word))) }
  :count(:written(try amounts.read_number(word)))
}
