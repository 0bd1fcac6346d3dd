// The places in a template whose wording is worked out from the answers.
import ./answers { Answers }
import ./arithmetic
import ./formulas { Formula }
import ./mistakes { Mistake }
import ./operands { Scope, WorkedOut }
import ./questions { Question }
import ./schedules { Schedule }
import ./tags { Tag }
import ./worksheet { Outcome }

pub type Calculation = amount(WorkedOut, is_in_words: Bool) | schedule(Schedule)

pub spec fn Calculation.is_declared(
  self,
  declared: Map<Text, Question>,
  formulas: [Formula],
) -> Bool {
  match self {
    :amount(used, _) => operands.is_among(used, formulas)
    :schedule(schedule) => schedule.is_declared(declared, formulas)
  }
}

pub spec fn Calculation.is_in_scope(self, scope: Scope) -> Bool {
  every formulas: List<Formula> {
    if scope.fits(formulas) { @is_declared(scope.questions, formulas) }
  }
}

// Reads a mark such as "balance in words". Returns none if it's another mark.
pub fn parse(tag: Tag, scope: Scope) -> Calculation? {
  claim if succeeds and result is some(found) { found.is_in_scope(scope) }

  if tag.wordings is none and schedules.parse(tag.words, scope) is some(schedule) {
    return :schedule(schedule)
  }

  formula = try scope.worked_out.get(tag.subject())
  if tag.wordings is not none or tag.modifier is :other(_) {
    fail Mistake { message: "\{{tag.text}} doesn't suit an amount" }
  }

  :amount(formula, tag.modifier is :in_words)
}

// Returns the wording, or none if an answer is missing or something is faulty.
pub fn Calculation.fill(self, outcomes: [Outcome], given: Answers) -> Text? {
  claim every formulas: List<Formula> {
    if worksheet.are_outcomes(outcomes, formulas, given) {
      (result is not none) == arithmetic.can_be_written(self, formulas, given)
        and if result is some(text) { arithmetic.states(text, self, formulas, given) }
    }
  }

  match self {
    :amount(formula, is_in_words) => {
      money = try worksheet.money_in(:worked_out(formula), outcomes, given)
      if is_in_words { money.in_words() } else { money.in_figures() }
    }
    :schedule(schedule) => schedule.fill(outcomes, given)
  }
}
