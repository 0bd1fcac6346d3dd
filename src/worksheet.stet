// Works out a template's formulas for the answers so far.
import big { Integer }
import ./amounts { Money }
import ./answers { Answers }
import ./arithmetic { coins_of }
import ./draft
import ./faults { Fault }
import ./formulas { Formula, Term }
import ./numerals { Whole }
import ./operands { Amount, Count, Share }
import ./percents { Percent }

// An amount is unknown while it lacks an answer, or comes from another that's faulty.
pub type Outcome = known(Money) | unknown | faulty(Fault)

pub spec fn are_outcomes(outcomes: [Outcome], formulas: [Formula], given: Answers) -> Bool {
  outcomes.size == formulas.size and every at, outcome in outcomes {
    is_outcome(outcome, formulas[at], arithmetic.result_of(at, formulas, given))
  }
}

pub spec fn is_outcome(outcome: Outcome, formula: Formula, total: Int?) -> Bool {
  coins = total else return outcome is :unknown
  if arithmetic.could_be_typed(coins) {
    outcome is :known(money) and money.currency == formula.currency and coins_of(money) == coins
  } else {
    outcome == :faulty(if coins < 0 { :below_zero(formula.name) } else { :too_large(formula.name) })
  }
}

spec fn value_of(total: Integer?) -> Int? { (try total).value() }

// Returns an outcome for each formula.
pub fn work_out(formulas: [Formula], given: Answers) -> List<Outcome> {
  claim are_outcomes(result, formulas, given)

  var outcomes = List<Outcome>()
  for at, formula in formulas {
    total = total_of(formula.terms, outcomes, given, proof_only(formulas[..at]))
    outcomes.push(judge(formula, total))
  }

  outcomes
}

fn judge(formula: Formula, total: Integer?) -> Outcome {
  claim is_outcome(result, formula, value_of(total))

  coins = total else return :unknown
  if coins.sign() < 0 { return :faulty(:below_zero(formula.name)) }
  if coins.to_i128() is some(small) and small <= amounts.max_coins {
    return :known(Money.of_coins(formula.currency, small))
  }

  :faulty(:too_large(formula.name))
}

// In hundredths. Only the result has a limit, and a single term can be too large for an i128.
fn total_of(
  terms: [Term],
  outcomes: [Outcome],
  given: Answers,
  earlier: ProofOnly<[Formula]>,
) -> Integer? {
  proved require are_outcomes(outcomes, earlier, given)
  claim value_of(result) == arithmetic.total(terms, earlier, given)

  var total = Integer.from_int(0)
  for at, term in terms {
    invariant arithmetic.total(terms[..at], earlier, given) == total.value()

    match draft.presence_of(term.conditions, given) {
      :undecided(_) => return none
      :dropped(_) => {}
      :kept => {
        coins = try coins_in(term, outcomes, given)
        total = if term.sign is :plus { total.add(coins) } else { total.sub(coins) }
      }
    }
  }

  total
}

fn coins_in(term: Term, outcomes: [Outcome], given: Answers) -> Integer? {
  claim every formulas: List<Formula> {
    if are_outcomes(outcomes, formulas, given) {
      value_of(result)
        == if arithmetic.worth(term.amount, formulas, given) is some(worth) {
          arithmetic.scaled(term, worth, given)
        } else {
          none
        }
    }
  }

  coins = (try money_in(term.amount, outcomes, given)).in_coins()
  match term.scale {
    :whole => Integer.from_i128(coins)
    :share(share) => Integer.from_i128((coins * (try percent_in(share, given)) + 5000) / 10_000)
    :times(count) => Integer.from_i128(coins).mul_int(try number_in(count, given))
  }
}

pub fn money_in(amount: Amount, outcomes: [Outcome], given: Answers) -> Money? {
  claim every formulas: List<Formula> {
    if are_outcomes(outcomes, formulas, given) {
      match result {
        some(money) => arithmetic.is_sum_for(money, amount, formulas, given)
        none => arithmetic.worth(amount, formulas, given) is none
      }
    }
  }

  match amount {
    :written(money) => money
    :asked(question, currency) => amounts.read_money(try given.text_for(question), currency)
    :worked_out(formula) => if outcomes[formula.at] is :known(money) { money } else { none }
  }
}

pub fn number_in(count: Count, given: Answers) -> Whole? {
  match count {
    :written(number) => number
    :asked(question) => amounts.read_number(try given.text_for(question))
  }
}

fn percent_in(share: Share, given: Answers) -> Percent? {
  match share {
    :written(percent) => percent
    :asked(question) => percents.read(try given.text_for(question))
  }
}
