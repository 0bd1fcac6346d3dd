// Why a field affects just the paragraphs that use it.
part of affected

spec fn is_affected(field: Field, need: Need, amounts: [Bool], given: Answers) -> Bool {
  opaque

  if need is :schedule(_) {
    any part: Need {
      needs.is_part(part, need, [], given) and is_directly_affected(field, part, amounts, given)
    }
  } else {
    is_directly_affected(field, need, amounts, given)
  }
}

spec fn is_directly_affected(field: Field, need: Need, amounts: [Bool], given: Answers) -> Bool {
  match need {
    :answer(blank) => blank.question == field.question.name
      and if field.part is :pronoun { wants_pronoun(blank, given) }
    :amount(at) => amounts.get(at) == true
    :schedule(_) => false
  }
}

spec fn are_affected(field: Field, amounts: [Bool], formulas: [Formula], given: Answers) -> Bool {
  every at, is_so in amounts { is_so == goes_into(field, :amount(at), formulas, given) }
}

proof fn goes_in_by_parts(field: Field, whole: Need, source: Template, given: Answers) {
  require whole is not :answer(_)
  claim goes_into(field, whole, source.formulas, given) == any part: Need {
    needs.is_part(part, whole, source.formulas, given)
      and goes_into(field, part, source.formulas, given)
  }
}

proof fn affected_by_parts(
  field: Field,
  at: Size,
  amounts: [Bool],
  source: Template,
  given: Answers,
) {
  require amounts.size == at, are_affected(field, amounts, source.formulas, given)
  claim goes_into(field, :amount(at), source.formulas, given) == any part: Need {
    needs.is_part(part, :amount(at), source.formulas, given)
      and is_affected(field, part, amounts, given)
  }

  prove every part: Need {
    if needs.is_part(part, :amount(at), source.formulas, given) {
      is_affected(field, part, amounts, given) == goes_into(field, part, source.formulas, given)
    }
  }
}

proof fn affected_by_needs(
  field: Field,
  block: Block,
  amounts: [Bool],
  source: Template,
  given: Answers,
) {
  require source.blocks.has(block), amounts.size == source.formulas.size
  require are_affected(field, amounts, source.formulas, given)
  claim every need: Need {
    if is_consulted_by(need, block, given) {
      is_affected(field, need, amounts, given) == goes_into(field, need, source.formulas, given)
    }
  } by {
    if need is :schedule(_) { goes_in_by_parts(field, need, source, given) }
  }
}
