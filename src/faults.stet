// What can be wrong with a worked-out amount or a schedule, even though each answer can be read.
import ./answers { Answers }
import ./formulas { Formula }
import ./needs { Need }
import ./payments
import ./worksheet { Outcome }

pub type Fault =
  | below_zero(name: Text)
  | too_large(name: Text)
  | wrong_count
  | zero_payment
  | too_late

pub fn Fault.reason(self) -> Text {
  match self {
    :below_zero(name) => "{name} would be below zero"
    :too_large(name) => "{name} would be too large"
    :wrong_count => "There can be 1 to {payments.max_count} payments"
    :zero_payment => "A payment would be zero"
    :too_late => "A payment would be after 9999"
  }
}

// Returns the first fault that each question has a part in, among the things that are needed.
pub fn by_question(needed: [Need], formulas: [Formula], given: Answers) -> Map<Text, Fault> {
  outcomes = worksheet.work_out(formulas, given)
  var found = Map<Text, Fault>(), seen = Set<Need>()
  for need in needed {
    fault = fault_in(need, outcomes, given) else continue
    for cause in needs.follow([culprit(need, fault)], formulas, given, edit seen) {
      if cause is :answer(blank) and not found.has(blank.question) { found[blank.question] = fault }
    }
  }

  found
}

fn fault_in(need: Need, outcomes: [Outcome], given: Answers) -> Fault? {
  match need {
    :answer(_) => none
    :amount(at) => if outcomes[at] is :faulty(fault) { fault } else { none }
    :schedule(schedule) => schedule.fault(outcomes, given)
  }
}

// Only the count is to blame for being out of range.
fn culprit(need: Need, fault: Fault) -> Need {
  if need is :schedule(schedule) and fault is :wrong_count {
    needs.of_count(schedule.count) else panic("a count that's written out is in range")
  } else {
    need
  }
}
