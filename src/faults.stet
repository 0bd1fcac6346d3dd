// What can be wrong with a worked-out amount or a schedule, even though each answer can be read.
import ./answers { Answers }
import ./arithmetic
import ./blanks { Blank }
import ./formulas { Formula, are_declared, are_in_order, start_without_faults }
import ./needs { Need }
import ./payments
import ./questions { Question }
import ./worksheet { Outcome }

pub type Fault =
  | below_zero(name: Text)
  | too_large(name: Text)
  | wrong_count
  | zero_payment
  | too_late

pub fn Fault.reason(self) -> Text {
  match self {
    :below_zero(name) => "{name} would be below zero"
    :too_large(name) => "{name} would be too large"
    :wrong_count => "There can be 1 to {payments.max_count} payments"
    :zero_payment => "A payment would be zero"
    :too_late => "A payment would be after 9999"
  }
}

// Whether the need is faulty and comes from this one. A count that's out of range is alone to
// blame.
pub spec fn blames(need: Need, cause: Need, formulas: [Formula], given: Answers) -> Bool {
  opaque

  if need is :schedule(schedule) and arithmetic.has_wrong_count(schedule, given) {
    needs.of_count(schedule.count) == cause
  } else {
    need.is_faulty(formulas, given) and needs.leads_to(need, cause, formulas, given)
  }
}

pub spec fn is_blamed(name: Text, needed: [Need], formulas: [Formula], given: Answers) -> Bool {
  any blank: Blank {
    blank.question == name and any need in needed { blames(need, :answer(blank), formulas, given) }
  }
}

// Returns the first fault that each question has a part in, among the things that are needed.
pub fn by_question(needed: [Need], formulas: [Formula], given: Answers) -> Map<Text, Fault> {
  proved require are_in_order(formulas)
  claim every name: Text { result.has(name) == is_blamed(name, needed, formulas, given) }

  outcomes = worksheet.work_out(formulas, given)
  var found = Map<Text, Fault>(), seen = Set<Need>()
  for at, need in needed {
    invariant every blank: Blank {
      seen.has(:answer(blank))
        == any done in needed[..at] { blames(done, :answer(blank), formulas, given) }
    }

    invariant every name: Text {
      found.has(name) == any blank: Blank { blank.question == name and seen.has(:answer(blank)) }
    }

    fault = fault_in(need, outcomes, given) else continue
    causes = needs.follow([culprit(need, fault)], formulas, given, edit seen)
    blame(causes, fault, edit found)
  }

  found
}

fn blame(causes: [Need], fault: Fault, edit found: Map<Text, Fault>) {
  claim every name: Text {
    found.has(name)
      == ((old found).has(name)
        or any cause in causes { cause is :answer(blank) and blank.question == name })
  }

  for cause in causes {
    if cause is :answer(blank) and not found.has(blank.question) { found[blank.question] = fault }
  }
}

fn fault_in(need: Need, outcomes: [Outcome], given: Answers) -> Fault? {
  match need {
    :answer(_) => none
    :amount(at) => if outcomes[at] is :faulty(fault) { fault } else { none }
    :schedule(schedule) => schedule.fault(outcomes, given)
  }
}

// Only the count is to blame for being out of range.
fn culprit(need: Need, fault: Fault) -> Need {
  if need is :schedule(schedule) and fault is :wrong_count {
    needs.of_count(schedule.count) else panic("a count that's written out is in range")
  } else {
    need
  }
}

// There's always a field that can say what's wrong.
pub proof fn some_answer_is_blamed(
  need: Need,
  formulas: [Formula],
  declared: Map<Text, Question>,
  given: Answers,
) {
  require are_declared(formulas, declared), start_without_faults(formulas)
  require need.is_declared(declared, formulas), need.is_faulty(formulas, given)
  claim any blank: Blank { blames(need, :answer(blank), formulas, given) }

  if need is :amount(at) and needs.agree_on(need, formulas, given, Answers {}) {
    needs.only_what_is_asked_counts(at, formulas, declared, given, Answers {})
  }

  if need is :schedule(schedule) { needs.schedule_leads_to_its_date(schedule, formulas, given) }
}
