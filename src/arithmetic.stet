// What a worked-out amount has to come to, in exact hundredths, and which schedules can be written.
// Only claims use this.
import time { Date }
import ./amounts { Money }
import ./answers { Answers }
import ./calculations { Calculation }
import ./dates
import ./draft { is_chosen, is_decided }
import ./formulas { Formula, Term }
import ./operands { Amount, Count, Share }
import ./payments { Interval }
import ./percents
import ./schedules { Schedule }

pub spec fn coins_of(money: Money) -> Int { money.units * 100 + money.coins }

pub spec fn could_be_typed(coins: Int) -> Bool { 0 <= coins and coins / 100 <= Int.max_value() }

// It's none if an answer is missing, or a result that it needs is out of range.
pub spec fn worth(amount: Amount, formulas: [Formula], given: Answers) -> Int? {
  decreases (formulas.size, 0, 0)

  match amount {
    :written(money) => coins_of(money)
    :asked(question, currency) =>
      coins_of(try amounts.read_money(try given.text_for(question), currency))
    :worked_out(formula) => {
      terms = (try formulas.get(formula.at)).terms
      coins = try total(terms, formulas[..formula.at], given)
      if could_be_typed(coins) { coins } else { none }
    }
  }
}

// Only the chosen terms count.
pub spec fn total(terms: [Term], formulas: [Formula], given: Answers) -> Int? {
  decreases (formulas.size, 1, terms.size)

  term = terms.last() else return 0
  before = try total(terms[..terms.size - 1], formulas, given)
  if not is_decided(term.conditions, given) { return none }
  if not is_chosen(term.conditions, given) { return before }
  coins = try scaled(term, try worth(term.amount, formulas, given), given)
  if term.sign is :plus { before + coins } else { before - coins }
}

pub spec fn scaled(term: Term, coins: Int, given: Answers) -> Int? {
  match term.scale {
    :whole => coins
    :times(count) => (try number_for(count, given)) * coins
    :share(share) => {
      exact = (try percent_for(share, given)) * coins
      exact / 10_000 + if exact % 10_000 >= 5000 { 1 } else { 0 }
    }
  }
}

pub spec fn number_for(count: Count, given: Answers) -> Int? {
  match count {
    :written(number) => number
    :asked(question) => try amounts.read_number(try given.text_for(question))
  }
}

pub spec fn percent_for(share: Share, given: Answers) -> Int? {
  match share {
    :written(percent) => percent
    :asked(question) => try percents.read(try given.text_for(question))
  }
}

pub spec fn first_date(schedule: Schedule, given: Answers) -> Date? {
  dates.read(try given.text_for(schedule.first))
}

pub spec fn has_wrong_count(schedule: Schedule, given: Answers) -> Bool {
  number_for(schedule.count, given) is some(count) and not (1 <= count <= 360)
}

// Whether the last of that many payments would be due after 9999.
pub spec fn overruns(first: Date, interval: Interval, count: Int) -> Bool {
  match interval {
    :weekly => time.epoch_day(first) + 7 * (count - 1)
      > time.epoch_day(Date { year: 9999, month: 12, day: 31 })
    :monthly => first.year + (first.month - 1 + (count - 1)) / 12 > 9999
    :quarterly => first.year + (first.month - 1 + 3 * (count - 1)) / 12 > 9999
  }
}

pub spec fn is_faulty_schedule(schedule: Schedule, formulas: [Formula], given: Answers) -> Bool {
  count = number_for(schedule.count, given) else return false
  has_wrong_count(schedule, given)
    or (worth(schedule.amount, formulas, given) is some(coins) and coins < count)
    or (first_date(schedule, given) is some(first) and overruns(first, schedule.interval, count))
}

pub spec fn can_be_written(calculation: Calculation, formulas: [Formula], given: Answers) -> Bool {
  match calculation {
    :amount(formula, _) => worth(:worked_out(formula), formulas, given) is not none
    :schedule(schedule) => worth(schedule.amount, formulas, given) is not none
      and number_for(schedule.count, given) is not none
      and first_date(schedule, given) is not none
      and not is_faulty_schedule(schedule, formulas, given)
  }
}
