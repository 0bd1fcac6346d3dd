// What some text needs, and what that's worked out from in turn.
import ./answers { Answers }
import ./blanks { Blank }
import ./draft { is_chosen }
import ./formulas { Formula, Term }
import ./markup { Content }
import ./operands { Amount, Count, Share }
import ./questions { Condition }
import ./schedules { Schedule }

// An amount is the result of the formula at that position.
pub type Need = answer(Blank) | amount(at: Size) | schedule(Schedule)

pub fn of_content(content: Content) -> Need? {
  match content {
    :blank(blank) => :answer(blank)
    :calculation(:amount(formula, _)) => :amount(formula.at)
    :calculation(:schedule(schedule)) => :schedule(schedule)
    :words(_) | :space | :period | :reference(_) => none
  }
}

fn of_amount(amount: Amount) -> Need? {
  match amount {
    :written(_) => none
    :asked(question, currency) => :answer(Blank { question, form: :money(currency, false) })
    :worked_out(formula) => :amount(formula.at)
  }
}

pub fn of_count(count: Count) -> Need? {
  :asked(question) = count else return none
  :answer(Blank { question, form: :number(false) })
}

fn of_share(share: Share) -> Need? {
  :asked(question) = share else return none
  :answer(Blank { question, form: :percent(false) })
}

fn of_scale(term: Term) -> Need? {
  match term.scale {
    :whole => none
    :share(share) => of_share(share)
    :times(count) => of_count(count)
  }
}

pub fn in_schedule(schedule: Schedule) -> List<Need> {
  var found = List<Need>()
  if of_amount(schedule.amount) is some(need) { found.push(need) }
  if of_count(schedule.count) is some(need) { found.push(need) }
  found.push(of_date(schedule.first))
  found
}

fn of_date(question: Text) -> Need { :answer(Blank { question, form: :date }) }

// Whether it's the subject of one of the conditions. A condition inside one that fails, or isn't
// decided yet, decides nothing.
pub spec fn decides(need: Need, conditions: [Condition], given: Answers) -> Bool {
  any at, condition in conditions {
    need == :answer(condition.subject) and is_chosen(conditions[..at], given)
  }
}

// Adds each condition's subject until one doesn't hold. Returns whether they all did.
pub fn consult(conditions: [Condition], given: Answers, edit found: List<Need>) -> Bool {
  claim result == is_chosen(conditions, given)
  claim every need: Need {
    found.has(need) == ((old found).has(need) or decides(need, conditions, given))
  }

  for condition in conditions {
    found.push(:answer(condition.subject))
    if condition.holds(given) != true { return false }
  }

  true
}

spec fn is_in_term(part: Need, term: Term, given: Answers) -> Bool {
  decides(part, term.conditions, given)
    or (is_chosen(term.conditions, given)
      and (of_scale(term) == part or of_amount(term.amount) == part))
}

pub spec fn is_part(part: Need, whole: Need, formulas: [Formula], given: Answers) -> Bool {
  match whole {
    :answer(_) => false
    :amount(at) => formulas.get(at) is some(formula)
      and any term in formula.terms { is_in_term(part, term, given) }
    :schedule(schedule) => of_amount(schedule.amount) == part
      or of_count(schedule.count) == part
      or of_date(schedule.first) == part
  }
}

// Returns what it's directly worked out from, from left to right.
pub fn parts(whole: Need, formulas: [Formula], given: Answers) -> List<Need> {
  claim every part: Need { result.has(part) == is_part(part, whole, formulas, given) }

  var found = List<Need>()
  match whole {
    :answer(_) => {}
    :schedule(schedule) => found = in_schedule(schedule)
    :amount(at) => for term in formulas[at].terms {
      if consult(term.conditions, given, edit found) {
        if of_scale(term) is some(need) { found.push(need) }
        if of_amount(term.amount) is some(need) { found.push(need) }
      }
    }
  }

  found
}

// A need's parts all rank below it, since a formula only uses earlier ones.
spec fn rank(need: Need) -> Int {
  match need {
    :answer(_) => 0
    :amount(at) => at + 1
    :schedule(schedule) => if schedule.amount is :worked_out(formula) { formula.at + 2 } else { 1 }
  }
}

// Whether it's the start itself, or a part of it, or a part of a part, and so on.
pub spec fn leads_to(start: Need, need: Need, formulas: [Formula], given: Answers) -> Bool {
  decreases rank(start)

  start == need or any part: Need {
    is_part(part, start, formulas, given)
      and rank(part) < rank(start)
      and leads_to(part, need, formulas, given)
  }
}

pub spec fn is_closed(seen: Set<Need>, formulas: [Formula], given: Answers) -> Bool {
  every whole in seen {
    every part: Need {
      if is_part(part, whole, formulas, given) { seen.has(part) }
    }
  }
}

// Returns what the starts lead to, in the order in which a reader would come to it, and leaves out
// what has been seen. It doesn't recurse, since a chain of formulas can be any length.
pub fn follow(
  take starts: List<Need>,
  formulas: [Formula],
  given: Answers,
  edit seen: Set<Need>,
) -> List<Need> {
  proved require is_closed(seen, formulas, given)
  claim is_closed(seen, formulas, given)
  claim every need: Need {
    result.has(need) == (seen.has(need) and not (old seen).has(need))
  }

  claim every need: Need {
    seen.has(need)
      == ((old seen).has(need)
        or any start in old starts { leads_to(start, need, formulas, given) })
  }

  var found = List<Need>(), waiting = starts
  waiting.reverse()
  while waiting.pop() is some(next) {
    if seen.has(next) { continue }
    seen.add(next)
    waiting += parts(next, formulas, given).reversed()
    found.push(next)
  }

  found
}
