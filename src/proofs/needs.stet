// Lemmas about what a need leads to, and when it has a value.
part of needs

proof fn parts_are_led_to(whole: Need, starts: [Need], formulas: [Formula], given: Answers) {
  require are_in_order(formulas), is_led_to(whole, starts, formulas, given)
  claim every part: Need {
    if is_part(part, whole, formulas, given) { is_led_to(part, starts, formulas, given) }
  } by {
    prove every start in starts {
      if leads_to(start, whole, formulas, given) { leads_to(start, part, formulas, given) }
    } by {
      leads_further(start, whole, part, formulas, given)
    }
  }
}

proof fn closed_has(start: Need, need: Need, seen: Set<Need>, formulas: [Formula], given: Answers) {
  decreases rank(start)
  require is_closed(seen, formulas, given), seen.has(start), leads_to(start, need, formulas, given)
  claim seen.has(need)

  prove every part: Need {
    if is_part(part, start, formulas, given)
        and rank(part) < rank(start)
        and leads_to(part, need, formulas, given) {
      seen.has(need)
    }
  } by {
    closed_has(part, need, seen, formulas, given)
  }
}

proof fn closed_has_all(start: Need, seen: Set<Need>, formulas: [Formula], given: Answers) {
  require is_closed(seen, formulas, given), seen.has(start)
  claim every need: Need {
    if leads_to(start, need, formulas, given) { seen.has(need) }
  } by {
    closed_has(start, need, seen, formulas, given)
  }
}

// The forms that a formula or a schedule reads.
pub spec fn is_plain(blank: Blank) -> Bool {
  opaque

  blank.form is :money(_, false)
    | :number(false)
    | :percent(false)
    | :date
    | :choice(_)
    | :agrees_with_names(_)
}

pub proof fn reached_is_declared(
  start: Need,
  need: Need,
  formulas: [Formula],
  declared: Map<Text, Question>,
  given: Answers,
) {
  decreases rank(start)
  require are_declared(formulas, declared), start.is_declared(declared, formulas)
  require leads_to(start, need, formulas, given)
  claim need.is_declared(declared, formulas)
  claim need == start or if need is :answer(blank) { is_plain(blank) }

  prove every part: Need {
    if is_part(part, start, formulas, given)
        and rank(part) < rank(start)
        and leads_to(part, need, formulas, given) {
      need.is_declared(declared, formulas) and if need is :answer(blank) { is_plain(blank) }
    }
  } by {
    reached_is_declared(part, need, formulas, declared, given)
  }
}

proof fn earlier_is_enough(amount: Amount, at: Size, formulas: [Formula], given: Answers) {
  require at <= formulas.size, if amount is :worked_out(used) { used.at < at }
  claim arithmetic.worth(amount, formulas[..at], given) == arithmetic.worth(amount, formulas, given)
}

spec fn lacks_nothing(need: Need?, formulas: [Formula], given: Answers) -> Bool {
  if need is some(part) { part.has_value(formulas, given) } else { true }
}

proof fn amount_has_value(amount: Amount, formulas: [Formula], given: Answers) {
  claim lacks_nothing(of_amount(amount), formulas, given)
    == (arithmetic.worth(amount, formulas, given) is not none)
}

proof fn count_has_value(count: Count, formulas: [Formula], given: Answers) {
  claim lacks_nothing(of_count(count), formulas, given)
    == (arithmetic.number_for(count, given) is not none)
}

proof fn share_has_value(share: Share, formulas: [Formula], given: Answers) {
  claim lacks_nothing(of_share(share), formulas, given)
    == (arithmetic.percent_for(share, given) is not none)
}

pub spec fn lacks_a_decider(conditions: [Condition], formulas: [Formula], given: Answers) -> Bool {
  any need: Need {
    decides(need, conditions, given) and not need.has_value(formulas, given)
  }
}

proof fn lacking_decider(need: Need, conditions: [Condition], formulas: [Formula], given: Answers) {
  require decides(need, conditions, given), not need.has_value(formulas, given)
  claim lacks_a_decider(conditions, formulas, given)
}

pub proof fn deciders_have_values(
  conditions: [Condition],
  formulas: [Formula],
  declared: Map<Text, Question>,
  given: Answers,
) {
  require every condition in conditions { questions.is_decidable(condition, declared) }
  claim is_decided(conditions, given) != lacks_a_decider(conditions, formulas, given)

  prove every condition in conditions { is_decided_by_its_subject(condition, formulas, given) } by {
    subject_decides(condition, formulas, declared, given)
  }

  if not is_decided(conditions, given) {
    at = first_undecided(conditions, given)
    subject_decides(conditions[at], formulas, declared, given)
    prove decides(:answer(conditions[at].subject), conditions, given)
    lacking_decider(:answer(conditions[at].subject), conditions, formulas, given)
  }
}

spec fn first_undecided(conditions: [Condition], given: Answers) -> Int {
  decreases conditions.size
  claim is_decided(conditions, given)
    or (0 <= result < conditions.size
      and is_chosen(conditions[..result], given)
      and not is_answered(conditions[result], given))

  if conditions.is_empty() { return 0 }
  earlier = conditions[..conditions.size - 1]
  if is_decided(earlier, given) { earlier.size } else { first_undecided(earlier, given) }
}

spec fn is_answered(condition: Condition, given: Answers) -> Bool {
  condition.holds(given) is not none
}

spec fn is_decided_by_its_subject(
  condition: Condition,
  formulas: [Formula],
  given: Answers,
) -> Bool {
  is_answered(condition, given) == Need.answer(condition.subject).has_value(formulas, given)
}

proof fn subject_decides(
  condition: Condition,
  formulas: [Formula],
  declared: Map<Text, Question>,
  given: Answers,
) {
  require questions.is_decidable(condition, declared)
  claim is_decided_by_its_subject(condition, formulas, given)
}

spec fn is_known(term: Term, earlier: [Formula], given: Answers) -> Bool {
  opaque

  is_decided(term.conditions, given)
    and if is_chosen(term.conditions, given) {
      arithmetic.worth(term.amount, earlier, given) is some(coins)
        and arithmetic.scaled(term, coins, given) is not none
    }
}

proof fn total_needs_terms(terms: [Term], earlier: [Formula], given: Answers) {
  decreases terms.size
  claim (arithmetic.total(terms, earlier, given) is not none)
    == every term in terms { is_known(term, earlier, given) }

  if not terms.is_empty() { total_needs_terms(terms[..terms.size - 1], earlier, given) }
}

proof fn term_needs_parts(
  term: Term,
  at: Size,
  formulas: [Formula],
  declared: Map<Text, Question>,
  given: Answers,
) {
  require at <= formulas.size, term.is_declared(declared, formulas[..at])
  claim is_known(term, formulas[..at], given) == every part: Need {
    if is_in_term(part, term, given) { part.has_value(formulas, given) }
  }

  deciders_have_values(term.conditions, formulas, declared, given)
  earlier_is_enough(term.amount, at, formulas, given)
  amount_has_value(term.amount, formulas, given)
  if term.scale is :times(count) { count_has_value(count, formulas, given) }
  if term.scale is :share(share) { share_has_value(share, formulas, given) }
  if is_chosen(term.conditions, given) {
    if of_scale(term) is some(part) { prove is_in_term(part, term, given) }
    if of_amount(term.amount) is some(part) { prove is_in_term(part, term, given) }
  }
}

spec fn parts_have_values(whole: Need, formulas: [Formula], given: Answers) -> Bool {
  every part: Need {
    if is_part(part, whole, formulas, given) { part.has_value(formulas, given) }
  }
}

proof fn result_needs_parts(
  at: Size,
  formulas: [Formula],
  declared: Map<Text, Question>,
  given: Answers,
) {
  require are_declared(formulas, declared), at < formulas.size
  claim (arithmetic.result_of(at, formulas, given) is not none)
    == parts_have_values(:amount(at), formulas, given)

  total_needs_terms(formulas[at].terms, formulas[..at], given)
  prove every term in formulas[at].terms {
    is_known(term, formulas[..at], given) == every part: Need {
      if is_in_term(part, term, given) { part.has_value(formulas, given) }
    }
  } by {
    term_needs_parts(term, at, formulas, declared, given)
  }
}

proof fn value_needs_parts(
  whole: Need,
  formulas: [Formula],
  declared: Map<Text, Question>,
  given: Answers,
) {
  require are_declared(formulas, declared), if whole is :amount(at) { at < formulas.size }
  claim whole.has_value(formulas, given)
    == (whole.is_met(formulas, given) and parts_have_values(whole, formulas, given))

  if whole is :amount(at) { result_needs_parts(at, formulas, declared, given) }
  if whole is :schedule(schedule) {
    prove of_date(schedule.first).has_value(formulas, given)
      == (arithmetic.first_date(schedule, given) is not none)
  }
}

pub spec fn is_all_met(start: Need, formulas: [Formula], given: Answers) -> Bool {
  every need: Need {
    if leads_to(start, need, formulas, given) { need.is_met(formulas, given) }
  }
}

// Something has a value exactly when nothing that it leads to is missing or faulty.
pub proof fn value_needs_all(
  start: Need,
  formulas: [Formula],
  declared: Map<Text, Question>,
  given: Answers,
) {
  decreases rank(start)
  require are_declared(formulas, declared), start.is_declared(declared, formulas)
  claim start.has_value(formulas, given) == is_all_met(start, formulas, given)

  value_needs_parts(start, formulas, declared, given)
  prove every part: Need {
    if is_part(part, start, formulas, given) {
      rank(part) < rank(start)
        and part.has_value(formulas, given) == is_all_met(part, formulas, given)
    }
  } by {
    value_needs_all(part, formulas, declared, given)
  }
}

proof fn part_agrees(
  part: Need,
  at: Size,
  formulas: [Formula],
  declared: Map<Text, Question>,
  given: Answers,
  other: Answers,
) {
  require are_declared(formulas, declared), is_part(part, :amount(at), formulas, given)
  require agree_on(:amount(at), formulas, given, other)
  claim agree_on(part, formulas, given, other)
}

spec fn is_same_term(term: Term, earlier: [Formula], given: Answers, other: Answers) -> Bool {
  is_decided(term.conditions, given) == is_decided(term.conditions, other)
    and is_chosen(term.conditions, given) == is_chosen(term.conditions, other)
    and if is_chosen(term.conditions, given) {
      arithmetic.worth(term.amount, earlier, given) == arithmetic.worth(term.amount, earlier, other)
        and if arithmetic.worth(term.amount, earlier, given) is some(coins) {
          arithmetic.scaled(term, coins, given) == arithmetic.scaled(term, coins, other)
        }
    }
}

spec fn holds_alike(condition: Condition, given: Answers, other: Answers) -> Bool {
  condition.holds(given) == condition.holds(other)
}

proof fn conditions_are_the_same(conditions: [Condition], given: Answers, other: Answers) {
  decreases conditions.size
  require every at, condition in conditions {
    if is_chosen(conditions[..at], given) { holds_alike(condition, given, other) }
  }

  claim is_chosen(conditions, given) == is_chosen(conditions, other)
  claim is_decided(conditions, given) == is_decided(conditions, other)

  if not conditions.is_empty() {
    conditions_are_the_same(conditions[..conditions.size - 1], given, other)
  }
}

proof fn term_is_the_same(
  term: Term,
  earlier: [Formula],
  declared: Map<Text, Question>,
  given: Answers,
  other: Answers,
) {
  require term.is_declared(declared, earlier)
  require every blank: Blank {
    if is_in_term(:answer(blank), term, given) { agree_about(blank.question, given, other) }
  }

  require if is_chosen(term.conditions, given) and term.amount is :worked_out(_) {
    arithmetic.worth(term.amount, earlier, given) == arithmetic.worth(term.amount, earlier, other)
  }

  claim is_same_term(term, earlier, given, other)

  prove every at, condition in term.conditions {
    if is_chosen(term.conditions[..at], given) { holds_alike(condition, given, other) }
  } by {
    prove is_in_term(:answer(condition.subject), term, given)
  }

  conditions_are_the_same(term.conditions, given, other)
  if is_chosen(term.conditions, given) {
    if of_scale(term) is some(:answer(blank)) { prove is_in_term(:answer(blank), term, given) }
    if of_amount(term.amount) is some(:answer(blank)) {
      prove is_in_term(:answer(blank), term, given)
    }
  }
}

proof fn totals_are_the_same(terms: [Term], earlier: [Formula], given: Answers, other: Answers) {
  decreases terms.size
  require every term in terms { is_same_term(term, earlier, given, other) }
  claim arithmetic.total(terms, earlier, given) == arithmetic.total(terms, earlier, other)

  if not terms.is_empty() {
    totals_are_the_same(terms[..terms.size - 1], earlier, given, other)
  }
}

pub proof fn schedule_leads_to_its_date(schedule: Schedule, formulas: [Formula], given: Answers) {
  claim leads_to(
    :schedule(schedule),
    :answer(Blank { question: schedule.first, form: :date }),
    formulas,
    given,
  )
}

pub proof fn leads_further(
  start: Need,
  middle: Need,
  need: Need,
  formulas: [Formula],
  given: Answers,
) {
  decreases rank(start)
  require leads_to(start, middle, formulas, given), leads_to(middle, need, formulas, given)
  claim leads_to(start, need, formulas, given)

  prove every part: Need {
    if rank(part) < rank(start) and leads_to(part, middle, formulas, given) {
      leads_to(part, need, formulas, given)
    }
  } by {
    leads_further(part, middle, need, formulas, given)
  }
}
