// What can be wrong with an amount that's worked out, even though each answer can be read.
import ./answers { Answers }
import ./formulas { Formula }
import ./needs { Need }
import ./worksheet { Outcome }

pub type Fault = below_zero(name: Text) | too_large(name: Text)

pub fn Fault.reason(self) -> Text {
  match self {
    :below_zero(name) => "{name} would be below zero"
    :too_large(name) => "{name} would be too large"
  }
}

// Returns the first fault that each question has a part in, among the things that are needed.
pub fn by_question(needed: [Need], formulas: [Formula], given: Answers) -> Map<Text, Fault> {
  outcomes = worksheet.work_out(formulas, given)
  var found = Map<Text, Fault>()
  for need in needed {
    fault = fault_in(need, outcomes) else continue
    for cause in needs.follow([need], formulas, given) {
      if cause is :answer(blank) and not found.has(blank.question) { found[blank.question] = fault }
    }
  }

  found
}

fn fault_in(need: Need, outcomes: [Outcome]) -> Fault? {
  match need {
    :answer(_) => none
    :amount(at) => if outcomes[at] is :faulty(fault) { fault } else { none }
  }
}
