// Works out a template's formulas for the answers so far.
import big { Integer }
import ./amounts { Money }
import ./answers { Answers }
import ./draft
import ./faults { Fault }
import ./formulas { Formula, Term }
import ./numerals { Whole }
import ./operands { Amount, Count, Share }
import ./percents { Percent }

// An amount is unknown while it lacks an answer, or comes from another that's faulty.
pub type Outcome = known(Money) | unknown | faulty(Fault)

// Returns an outcome for each formula.
pub fn work_out(formulas: [Formula], given: Answers) -> List<Outcome> {
  var outcomes = List<Outcome>()
  for formula in formulas {
    outcomes.push(judge(formula, total_of(formula.terms, outcomes, given)))
  }

  outcomes
}

fn judge(formula: Formula, total: Integer?) -> Outcome {
  coins = total else return :unknown
  if coins.negative { return :faulty(:below_zero(formula.name)) }
  if coins.to_i128() is some(small) and small <= amounts.max_coins {
    return :known(Money.of_coins(formula.currency, small))
  }

  :faulty(:too_large(formula.name))
}

// In hundredths. Only the result has a limit, and a single term can be too large for an i128.
fn total_of(terms: [Term], outcomes: [Outcome], given: Answers) -> Integer? {
  var total = Integer.from_int(0)
  for term in terms {
    match draft.presence_of(term.conditions, given) {
      :undecided(_) => return none
      :dropped(_) => {}
      :kept => {
        coins = try coins_in(term, outcomes, given)
        total = if term.sign is :plus { total.add(coins) } else { total.sub(coins) }
      }
    }
  }

  total
}

fn coins_in(term: Term, outcomes: [Outcome], given: Answers) -> Integer? {
  coins = (try money_in(term.amount, outcomes, given)).in_coins()
  match term.scale {
    :whole => Integer.from_i128(coins)
    :share(share) => Integer.from_i128((coins * (try percent_in(share, given)) + 5000) / 10_000)
    :times(count) => Integer.from_i128(coins).mul_int(try number_in(count, given))
  }
}

pub fn money_in(amount: Amount, outcomes: [Outcome], given: Answers) -> Money? {
  match amount {
    :written(money) => money
    :asked(question, currency) => amounts.read_money(try given.text_for(question), currency)
    :worked_out(formula) => if outcomes[formula.at] is :known(money) { money } else { none }
  }
}

pub fn number_in(count: Count, given: Answers) -> Whole? {
  match count {
    :written(number) => number
    :asked(question) => amounts.read_number(try given.text_for(question))
  }
}

fn percent_in(share: Share, given: Answers) -> Percent? {
  match share {
    :written(percent) => percent
    :asked(question) => percents.read(try given.text_for(question))
  }
}
