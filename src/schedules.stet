// A schedule of payments, as a template asks for one.
import time { Date }
import ./answers { Answers }
import ./arithmetic
import ./dates
import ./faults { Fault }
import ./formulas { Formula }
import ./mistakes { Mistake }
import ./operands { Amount, Count, Scope }
import ./payments { Interval, PaymentCount, Rounding }
import ./questions { Question }
import ./worksheet { Outcome }

// `first` is the name of a date question.
pub data Schedule {
  amount: Amount,
  count: Count,
  rounding: Rounding,
  interval: Interval,
  first: Text,
}

pub spec fn Schedule.is_declared(self, declared: Map<Text, Question>, formulas: [Formula]) -> Bool {
  @amount.is_declared(declared, formulas)
    and @count.is_declared(declared)
    and operands.is_asked_as(@first, :date, declared)
    and if @count is :written(number) { 1 <= number <= 360 }
}

// Reads words such as "balance in count round monthly payments from first", where "round" is
// optional. Returns none if they have another shape.
pub fn parse(words: [Str], scope: Scope) -> Schedule? {
  claim every formulas: List<Formula> {
    if succeeds and result is some(found) and scope.fits(formulas) {
      found.is_declared(scope.questions, formulas)
    }
  }

  // The word after "in" is always the count, even if that's named "round".
  [amount, "in", count, ..] = words else return none
  is_round = words.get(3) == "round" and words.size == 8
  [interval, "payments", "from", first] = words[if is_round { 4 } else { 3 }..] else return none
  schedule = Schedule {
    amount: scope.amount(amount),
    count: scope.count(count),
    rounding: if is_round { :round } else { :exact },
    interval: Interval.from_name(interval)
      else fail Mistake { message: "payments are weekly, monthly or quarterly" },
    first: scope.date_question(first),
  }

  // No field could say what's wrong with a count that's written out.
  if schedule.count is :written(number) and PaymentCount.of(number) is none {
    fail Mistake { message: "a schedule has 1 to {payments.max_count} payments" }
  }

  schedule
}

// A fault is found as soon as the answers that cause it are there.
pub fn Schedule.fault(self, outcomes: [Outcome], given: Answers) -> Fault? {
  claim (result == :wrong_count) == arithmetic.has_wrong_count(self, given)
  claim every formulas: List<Formula> {
    if worksheet.are_outcomes(outcomes, formulas, given) {
      (result is not none) == arithmetic.is_faulty_schedule(self, formulas, given)
    }
  }

  count = PaymentCount.of(try worksheet.number_in(@count, given)) else return :wrong_count
  if worksheet.money_in(@amount, outcomes, given) is some(total)
      and payments.has_zero_payment(total, count, @rounding) {
    return :zero_payment
  }

  if payments.ends_too_late(try @first_date(given), @interval, count) { :too_late } else { none }
}

// Returns the schedule's lines, or none if an answer is missing or something is faulty.
pub fn Schedule.fill(self, outcomes: [Outcome], given: Answers) -> Text? {
  claim every formulas: List<Formula> {
    if worksheet.are_outcomes(outcomes, formulas, given) {
      (result is not none) == arithmetic.can_be_written(:schedule(self), formulas, given)
        and if result is some(text) { arithmetic.states_schedule(text, self, formulas, given) }
    }
  }

  total = try worksheet.money_in(@amount, outcomes, given)
  count = try PaymentCount.of(try worksheet.number_in(@count, given))
  payments.write(
    try payments.split(total, count, @rounding, @interval, try @first_date(given)),
    total,
  )
}

fn Schedule.first_date(self, given: Answers) -> Date? { dates.read(try given.text_for(@first)) }
