// What some text needs, and what that's worked out from in turn.
import ./amounts
import ./answers { Answers }
import ./arithmetic
import ./blanks { Blank }
import ./dates
import ./draft { is_chosen, is_decided }
import ./formulas { Formula, Term, are_declared, are_in_order }
import ./markup { Content, Piece }
import ./operands { Amount, Count, Share }
import ./percents
import ./questions { Condition, Question }
import ./schedules { Schedule }
import ./template { Block }

part proofs/needs

// An amount is the result of the formula at that position.
pub type Need = answer(Blank) | amount(at: Size) | schedule(Schedule)

pub spec fn Need.is_declared(self, declared: Map<Text, Question>, formulas: [Formula]) -> Bool {
  opaque

  match self {
    :answer(blank) => questions.is_askable(blank, declared)
    :amount(at) => at < formulas.size
    :schedule(schedule) => schedule.is_declared(declared, formulas)
  }
}

pub spec fn Need.is_faulty(self, formulas: [Formula], given: Answers) -> Bool {
  opaque

  match self {
    :answer(_) => false
    :amount(at) => arithmetic.is_faulty_amount(at, formulas, given)
    :schedule(schedule) => arithmetic.is_faulty_schedule(schedule, formulas, given)
  }
}

// An answer that only goes into a calculation is read, but never worded. So for those kinds, this
// can't rely on `fill` having returned.
pub spec fn is_usable(blank: Blank, given: Answers) -> Bool {
  answer = given.text_for(blank.question)
  match blank.form {
    :money(currency, _) => answer is some(typed) and amounts.read_money(typed, currency) is not none
    :number(_) => answer is some(typed) and amounts.read_number(typed) is not none
    :percent(_) => answer is some(typed) and percents.read(typed) is not none
    :date => answer is some(typed) and dates.read(typed) is not none
    else => blank.fill(given) is not none
  }
}

pub spec fn Need.has_value(self, formulas: [Formula], given: Answers) -> Bool {
  opaque

  match self {
    :answer(blank) => is_usable(blank, given)
    :amount(at) =>
      arithmetic.result_of(at, formulas, given) is some(coins) and arithmetic.could_be_typed(coins)
    :schedule(schedule) => arithmetic.can_be_written(:schedule(schedule), formulas, given)
  }
}

// Whether it has no problem of its own, whatever its parts may have.
pub spec fn Need.is_met(self, formulas: [Formula], given: Answers) -> Bool {
  opaque

  if self is :answer(blank) { is_usable(blank, given) } else { not @is_faulty(formulas, given) }
}

pub fn of_content(content: Content) -> Need? {
  match content {
    :blank(blank) => :answer(blank)
    :calculation(:amount(formula, _)) => :amount(formula.at)
    :calculation(:schedule(schedule)) => :schedule(schedule)
    :words(_) | :space | :period | :reference(_) => none
  }
}

fn of_amount(amount: Amount) -> Need? {
  match amount {
    :written(_) => none
    :asked(question, currency) => :answer(Blank { question, form: :money(currency, false) })
    :worked_out(formula) => :amount(formula.at)
  }
}

pub fn of_count(count: Count) -> Need? {
  :asked(question) = count else return none
  :answer(Blank { question, form: :number(false) })
}

fn of_share(share: Share) -> Need? {
  :asked(question) = share else return none
  :answer(Blank { question, form: :percent(false) })
}

fn of_scale(term: Term) -> Need? {
  match term.scale {
    :whole => none
    :share(share) => of_share(share)
    :times(count) => of_count(count)
  }
}

pub fn in_schedule(schedule: Schedule) -> List<Need> {
  var found = List<Need>()
  if of_amount(schedule.amount) is some(need) { found.push(need) }
  if of_count(schedule.count) is some(need) { found.push(need) }
  found.push(of_date(schedule.first))
  found
}

fn of_date(question: Text) -> Need { :answer(Blank { question, form: :date }) }

// Whether it's the subject of one of the conditions. A condition inside one that fails, or isn't
// decided yet, decides nothing.
pub spec fn decides(need: Need, conditions: [Condition], given: Answers) -> Bool {
  any at, condition in conditions {
    need == :answer(condition.subject) and is_chosen(conditions[..at], given)
  }
}

// Adds each condition's subject until one doesn't hold. Returns whether they all did.
fn consult(conditions: [Condition], given: Answers, edit found: List<Need>) -> Bool {
  claim result == is_chosen(conditions, given)
  claim every need: Need {
    found.has(need) == ((old found).has(need) or decides(need, conditions, given))
  }

  for condition in conditions {
    found.push(:answer(condition.subject))
    if condition.holds(given) != true { return false }
  }

  true
}

pub spec fn is_consulted_by(need: Need, block: Block, given: Answers) -> Bool {
  opaque

  decides(need, block.conditions, given)
    or (is_chosen(block.conditions, given)
      and any piece in block.pieces { is_consulted_for(need, piece, given) })
}

pub spec fn is_consulted_for(need: Need, piece: Piece, given: Answers) -> Bool {
  decides(need, piece.conditions, given)
    or (is_chosen(piece.conditions, given) and of_content(piece.content) == need)
}

// Returns what this block itself needs, counting the subjects of its conditions.
pub fn in_block(block: Block, given: Answers) -> List<Need> {
  claim every need: Need { result.has(need) == is_consulted_by(need, block, given) }

  var found = List<Need>()
  if not consult(block.conditions, given, edit found) { return found }
  for at, piece in block.pieces {
    invariant every each: Need {
      found.has(each)
        == (decides(each, block.conditions, given)
          or any done in block.pieces[..at] { is_consulted_for(each, done, given) })
    }

    if consult(piece.conditions, given, edit found) and of_content(piece.content) is some(need) {
      found.push(need)
    }
  }

  found
}

spec fn is_in_term(part: Need, term: Term, given: Answers) -> Bool {
  opaque

  decides(part, term.conditions, given)
    or (is_chosen(term.conditions, given)
      and (of_scale(term) == part or of_amount(term.amount) == part))
}

pub spec fn is_part(part: Need, whole: Need, formulas: [Formula], given: Answers) -> Bool {
  opaque

  match whole {
    :answer(_) => false
    :amount(at) => formulas.get(at) is some(formula)
      and any term in formula.terms { is_in_term(part, term, given) }
    :schedule(schedule) => of_amount(schedule.amount) == part
      or of_count(schedule.count) == part
      or of_date(schedule.first) == part
  }
}

// Returns what it's directly worked out from, from left to right.
pub fn parts(whole: Need, formulas: [Formula], given: Answers) -> List<Need> {
  claim every part: Need { result.has(part) == is_part(part, whole, formulas, given) }

  var found = List<Need>()
  match whole {
    :answer(_) => {}
    :schedule(schedule) => found = in_schedule(schedule)
    :amount(at) => for done, term in formulas[at].terms {
      invariant every each: Need {
        found.has(each)
          == any before in formulas[at].terms[..done] { is_in_term(each, before, given) }
      }

      if consult(term.conditions, given, edit found) {
        if of_scale(term) is some(need) { found.push(need) }
        if of_amount(term.amount) is some(need) { found.push(need) }
      }
    }
  }

  found
}

// A need's parts all rank below it, since a formula only uses earlier ones.
spec fn rank(need: Need) -> Int {
  match need {
    :answer(_) => 0
    :amount(at) => at + 1
    :schedule(schedule) => if schedule.amount is :worked_out(formula) { formula.at + 2 } else { 1 }
  }
}

// Whether it's the start itself, or a part of it, or a part of a part, and so on.
pub spec fn leads_to(start: Need, need: Need, formulas: [Formula], given: Answers) -> Bool {
  decreases rank(start)

  start == need or any part: Need {
    is_part(part, start, formulas, given)
      and rank(part) < rank(start)
      and leads_to(part, need, formulas, given)
  }
}

pub spec fn is_led_to(need: Need, starts: [Need], formulas: [Formula], given: Answers) -> Bool {
  any start in starts { leads_to(start, need, formulas, given) }
}

pub spec fn is_closed(seen: Set<Need>, formulas: [Formula], given: Answers) -> Bool {
  every whole in seen {
    every part: Need {
      if is_part(part, whole, formulas, given) { seen.has(part) }
    }
  }
}

// Returns what the starts lead to, in the order in which a reader would come to it, and leaves out
// what has been seen. It doesn't recurse, since a chain of formulas can be any length.
pub fn follow(
  take starts: List<Need>,
  formulas: [Formula],
  given: Answers,
  edit seen: Set<Need>,
) -> List<Need> {
  proved require are_in_order(formulas) and is_closed(seen, formulas, given)
  claim is_closed(seen, formulas, given)
  claim every need: Need {
    result.has(need) == (seen.has(need) and not (old seen).has(need))
  }

  claim every need: Need {
    seen.has(need) == ((old seen).has(need) or is_led_to(need, old starts, formulas, given))
  }

  var found = List<Need>(), waiting = starts
  waiting.reverse()
  while waiting.pop() is some(next) {
    invariant every need: Need {
      found.has(need) == (seen.has(need) and not (old seen).has(need))
    }

    invariant every need in old seen { seen.has(need) }
    invariant every start in old starts { seen.has(start) or waiting.has(start) }
    invariant every need in found { is_led_to(need, old starts, formulas, given) }
    invariant every need in waiting { is_led_to(need, old starts, formulas, given) }
    invariant every whole in seen {
      every part: Need {
        if is_part(part, whole, formulas, given) { seen.has(part) or waiting.has(part) }
      }
    }

    if seen.has(next) { continue }
    seen.add(next)
    proof parts_are_led_to(next, old starts, formulas, given)
    inner = parts(next, formulas, given).reversed()
    prove every part: Need { inner.has(part) == is_part(part, next, formulas, given) }
    waiting += inner
    found.push(next)
  }

  prove every start in old starts {
    every need: Need {
      if leads_to(start, need, formulas, given) { seen.has(need) }
    }
  } by {
    closed_has_all(start, seen, formulas, given)
  }

  found
}

// Whether the two sets of answers agree on each question that the need leads to.
pub spec fn agree_on(start: Need, formulas: [Formula], given: Answers, other: Answers) -> Bool {
  every blank: Blank {
    if leads_to(start, :answer(blank), formulas, given) {
      agree_about(blank.question, given, other)
    }
  }
}

pub spec fn agree_about(name: Text, given: Answers, other: Answers) -> Bool {
  given.text_for(name) == other.text_for(name)
    and given.parties_for(name) == other.parties_for(name)
}

// No answer makes any difference to an amount unless it's asked for. So an amount takes nothing
// from a term that's left out, or from a saved answer with its own name.
pub proof fn only_what_is_asked_counts(
  at: Size,
  formulas: [Formula],
  declared: Map<Text, Question>,
  given: Answers,
  other: Answers,
) {
  decreases at
  require are_declared(formulas, declared), at < formulas.size
  require agree_on(:amount(at), formulas, given, other)
  claim arithmetic.result_of(at, formulas, given) == arithmetic.result_of(at, formulas, other)

  terms = formulas[at].terms
  prove every term in terms { is_same_term(term, formulas[..at], given, other) } by {
    prove every part: Need {
      if is_in_term(part, term, given) { agree_on(part, formulas, given, other) }
    } by {
      part_agrees(part, at, formulas, declared, given, other)
    }

    if is_chosen(term.conditions, given) and term.amount is :worked_out(used) {
      prove is_in_term(:amount(used.at), term, given)
      only_what_is_asked_counts(used.at, formulas, declared, given, other)
      earlier_is_enough(term.amount, at, formulas, given)
      earlier_is_enough(term.amount, at, formulas, other)
    }

    prove every blank: Blank {
      if is_in_term(:answer(blank), term, given) { agree_about(blank.question, given, other) }
    } by {
      prove leads_to(:answer(blank), :answer(blank), formulas, given)
    }

    term_is_the_same(term, formulas[..at], declared, given, other)
  }

  totals_are_the_same(terms, formulas[..at], given, other)
}

// `round` never changes what a schedule asks for, or the order in which it asks.
pub proof fn round_keeps_the_questions(schedule: Schedule, formulas: [Formula], given: Answers) {
  spec rounded = Schedule { ..schedule, rounding: :round }

  claim in_schedule(rounded) == in_schedule(schedule)
  claim every blank: Blank {
    leads_to(:schedule(rounded), :answer(blank), formulas, given)
      == leads_to(:schedule(schedule), :answer(blank), formulas, given)
  }
}
