// What a worked-out amount has to come to, in exact hundredths, and which schedules can be written.
// Only claims use this.
import time { Date }
import ./amounts { Money }
import ./answers { Answers }
import ./calculations { Calculation }
import ./dates
import ./draft { is_chosen, is_decided }
import ./formulas { Formula, Term }
import ./operands { Amount, Count, Share }
import ./payments { Interval, Payment, Rounding }
import ./percents
import ./schedules { Schedule }

pub spec fn coins_of(money: Money) -> Int { money.units * 100 + money.coins }

pub spec fn could_be_typed(coins: Int) -> Bool { 0 <= coins and coins / 100 <= Int.max_value() }

// It's none if an answer is missing, or a result that it needs is out of range.
pub spec fn worth(amount: Amount, formulas: [Formula], given: Answers) -> Int? {
  decreases (formulas.size, 1, 0)

  match amount {
    :written(money) => coins_of(money)
    :asked(question, currency) =>
      coins_of(try amounts.read_money(try given.text_for(question), currency))
    :worked_out(formula) => {
      coins = try result_of(formula.at, formulas, given)
      if could_be_typed(coins) { coins } else { none }
    }
  }
}

// What the formula at this position comes to, whether or not that's in range.
pub spec fn result_of(at: Int, formulas: [Formula], given: Answers) -> Int? {
  decreases (formulas.size, 0, 0)

  total((try formulas.get(at)).terms, formulas[..at], given)
}

pub spec fn is_faulty_amount(at: Int, formulas: [Formula], given: Answers) -> Bool {
  result_of(at, formulas, given) is some(coins) and not could_be_typed(coins)
}

// Only the chosen terms count.
pub spec fn total(terms: [Term], formulas: [Formula], given: Answers) -> Int? {
  decreases (formulas.size, 2, terms.size)

  term = terms.last() else return 0
  before = try total(terms[..terms.size - 1], formulas, given)
  if not is_decided(term.conditions, given) { return none }
  if not is_chosen(term.conditions, given) { return before }
  coins = try scaled(term, try worth(term.amount, formulas, given), given)
  if term.sign is :plus { before + coins } else { before - coins }
}

pub spec fn scaled(term: Term, coins: Int, given: Answers) -> Int? {
  match term.scale {
    :whole => coins
    :times(count) => (try number_for(count, given)) * coins
    :share(share) => {
      exact = (try percent_for(share, given)) * coins
      exact / 10_000 + if exact % 10_000 >= 5000 { 1 } else { 0 }
    }
  }
}

pub spec fn number_for(count: Count, given: Answers) -> Int? {
  match count {
    :written(number) => number
    :asked(question) => try amounts.read_number(try given.text_for(question))
  }
}

pub spec fn percent_for(share: Share, given: Answers) -> Int? {
  match share {
    :written(percent) => percent
    :asked(question) => try percents.read(try given.text_for(question))
  }
}

pub spec fn first_date(schedule: Schedule, given: Answers) -> Date? {
  dates.read(try given.text_for(schedule.first))
}

pub spec fn has_wrong_count(schedule: Schedule, given: Answers) -> Bool {
  number_for(schedule.count, given) is some(count) and not (1 <= count <= 360)
}

// Whether the last of that many payments would be due after 9999.
pub spec fn overruns(first: Date, interval: Interval, count: Int) -> Bool {
  match interval {
    :weekly => time.epoch_day(first) + 7 * (count - 1)
      > time.epoch_day(Date { year: 9999, month: 12, day: 31 })
    :monthly => first.year + (first.month - 1 + (count - 1)) / 12 > 9999
    :quarterly => first.year + (first.month - 1 + 3 * (count - 1)) / 12 > 9999
  }
}

// Whether there's too little for the last of that many payments to get anything.
pub spec fn is_too_small(coins: Int, count: Int, rounding: Rounding) -> Bool {
  if count == 1 { return coins <= 0 }
  coins < if rounding is :round { 100 * count } else { count }
}

pub spec fn is_faulty_schedule(schedule: Schedule, formulas: [Formula], given: Answers) -> Bool {
  count = number_for(schedule.count, given) else return false
  has_wrong_count(schedule, given)
    or (worth(schedule.amount, formulas, given) is some(coins)
      and is_too_small(coins, count, schedule.rounding))
    or (first_date(schedule, given) is some(first) and overruns(first, schedule.interval, count))
}

pub spec fn can_be_written(calculation: Calculation, formulas: [Formula], given: Answers) -> Bool {
  match calculation {
    :amount(formula, _) => worth(:worked_out(formula), formulas, given) is not none
    :schedule(schedule) => worth(schedule.amount, formulas, given) is not none
      and number_for(schedule.count, given) is not none
      and first_date(schedule, given) is not none
      and not is_faulty_schedule(schedule, formulas, given)
  }
}

// Whether they add up to the total, none is zero, and they're equal but for a spare coin in each of
// the earliest.
pub spec fn is_fair_split(plan: [Payment], sum: Money) -> Bool {
  plan.sum(payment => coins_of(payment.amount)) == coins_of(sum) and every later, payment in plan {
    payment.amount.currency == sum.currency
      and coins_of(payment.amount) > 0
      and every earlier in plan[..later] {
        0 <= coins_of(earlier.amount) - coins_of(payment.amount) <= 1
      }
  }
}

// Whether they add up to the total, none is zero, and they're equal but for a spare dollar in each
// of the earliest. Only the first has cents, which are the total's.
pub spec fn is_round_split(plan: [Payment], sum: Money) -> Bool {
  plan.sum(payment => coins_of(payment.amount)) == coins_of(sum) and every later, payment in plan {
    payment.amount.currency == sum.currency
      and coins_of(payment.amount) > 0
      and payment.amount.coins == (if later == 0 { sum.coins } else { 0 })
      and every earlier in plan[..later] { 0 <= earlier.amount.units - payment.amount.units <= 1 }
  }
}

pub spec fn is_split(plan: [Payment], sum: Money, rounding: Rounding) -> Bool {
  if rounding is :round { is_round_split(plan, sum) } else { is_fair_split(plan, sum) }
}

pub spec fn is_due(due: Date, first: Date, interval: Interval, steps: Int) -> Bool {
  if interval is :weekly {
    return time.epoch_day(due) == time.epoch_day(first) + 7 * steps
  }

  months = if interval is :monthly { steps } else { 3 * steps }
  (due.year - first.year) * 12 + due.month - first.month == months
    and due.day == min(first.day, time.month_length(due.year, due.month))
}

pub spec fn are_due_from(plan: [Payment], first: Date, interval: Interval) -> Bool {
  every at, payment in plan { is_due(payment.due, first, interval, at) }
}

pub spec fn is_sum_for(sum: Money, amount: Amount, formulas: [Formula], given: Answers) -> Bool {
  worth(amount, formulas, given) == coins_of(sum)
    and if amount is :worked_out(used) {
      formulas.get(used.at)?.currency == sum.currency
    } else {
      amount.currency() == sum.currency
    }
}

pub spec fn states_schedule(
  text: [u8],
  schedule: Schedule,
  formulas: [Formula],
  given: Answers,
) -> Bool {
  first = first_date(schedule, given) else return false
  any sum: Money {
    is_sum_for(sum, schedule.amount, formulas, given) and any plan: List<Payment> {
      number_for(schedule.count, given) == plan.size
        and is_split(plan, sum, schedule.rounding)
        and are_due_from(plan, first, schedule.interval)
        and payments.write(plan, sum) returns _
        and text == payments.write(plan, sum)
    }
  }
}

// Whether a reader of the text gets just what the answers come to.
pub spec fn states(
  text: [u8],
  calculation: Calculation,
  formulas: [Formula],
  given: Answers,
) -> Bool {
  match calculation {
    :schedule(schedule) => states_schedule(text, schedule, formulas, given)
    :amount(used, is_in_words) => formulas.get(used.at) is some(formula)
      and worth(:worked_out(used), formulas, given) is some(coins)
      and coins >= 0
      and amounts.is_wording_for(text, formula.currency, coins, is_in_words)
  }
}
