// Why the form's fields are all settled exactly when the agreement is ready.
part of form

spec fn knows_pronoun(name: Text, given: Answers) -> Bool {
  given.parties_for(name) is some([party]) and party.pronoun is not none
}

spec fn is_accepted(question: Question, given: Answers, objections: Objections) -> Bool {
  questions.has_answer(question, given)
    and not objections.faults.has(question.name)
    and every conflict in objections.conflicts { conflict.question != question.name }
}

spec fn is_clear(field: Field, given: Answers, objections: Objections) -> Bool {
  if field.part is :pronoun {
    knows_pronoun(field.question.name, given)
  } else {
    is_accepted(field.question, given, objections)
  }
}

spec fn are_judged(form: [Field], given: Answers, objections: Objections) -> Bool {
  (every field in form { field.is_settled() })
    == every field in form { is_clear(field, given, objections) }
}

spec fn are_marked(form: [Field], objections: Objections) -> Bool {
  every field in form {
    shows_fault(field, objections.faults.has(field.question.name))
  }
}

spec fn are_declared(form: [Field], source: Template) -> Bool {
  every field in form { source.questions.get(field.question.name) == field.question }
}

spec fn is_fillable(source: Template, given: Answers) -> Bool {
  every blank: Blank {
    if is_needed(blank, source, given) { needs.is_usable(blank, given) }
  }
}

// Whether some chosen text refers to a clause that's dropped.
spec fn has_broken_reference(source: Template, given: Answers) -> Bool {
  any block in source.blocks {
    is_chosen(block.conditions, given)
      and any piece in block.pieces { is_broken(piece, source.blocks, given) }
  }
}

spec fn is_broken(piece: Piece, blocks: [Block], given: Answers) -> Bool {
  is_chosen(piece.conditions, given)
    and piece.content is :reference(target)
    and blocks.get(target) is some(heading)
    and draft.is_decided(heading.conditions, given)
    and not is_chosen(heading.conditions, given)
}

spec fn are_needed(conflicts: [Conflict], source: Template, given: Answers) -> Bool {
  every conflict in conflicts { is_question_needed(conflict.question, source, given) }
}

spec fn is_question_needed(name: Text, source: Template, given: Answers) -> Bool {
  any blank: Blank { blank.question == name and is_needed(blank, source, given) }
}

spec fn is_conflict(conflict: Conflict, paragraphs: [Paragraph]) -> Bool {
  paragraphs.get(conflict.referrer) is some(paragraph)
    and paragraph.presence is :kept
    and (any span in paragraph.spans {
      span.presence is :kept and span.piece.content == :reference(conflict.target)
    })
    and paragraphs.get(conflict.target) is some(heading)
    and heading.presence == :dropped(conflict.question)
}

spec fn is_sound(span: Span, paragraphs: [Paragraph]) -> Bool {
  not (span.presence is :kept
    and span.piece.content is :reference(target)
    and paragraphs.get(target) is some(heading)
    and heading.presence is :dropped(_))
}

spec fn are_sound(some_paragraphs: [Paragraph], paragraphs: [Paragraph]) -> Bool {
  every paragraph in some_paragraphs {
    if paragraph.presence is :kept {
      every span in paragraph.spans { is_sound(span, paragraphs) }
    }
  }
}

proof fn conflicts_are_broken_references(
  conflicts: [Conflict],
  paragraphs: [Paragraph],
  source: Template,
  given: Answers,
) {
  require draft.is_draft_of(paragraphs, source, given)
  require every conflict in conflicts { is_conflict(conflict, paragraphs) }
  require not conflicts.is_empty() or are_sound(paragraphs, paragraphs)
  claim conflicts.is_empty() != has_broken_reference(source, given)
  claim are_needed(conflicts, source, given) by {
    prove every conflict in conflicts { is_question_needed(conflict.question, source, given) } by {
      dropping_question_is_needed(
        conflict.question,
        paragraphs[conflict.target].presence,
        source,
        conflict.target,
        given,
      )
    }
  }
}

proof fn dropping_question_is_needed(
  name: Text,
  presence: Presence,
  source: Template,
  target: Size,
  given: Answers,
) {
  require target < source.blocks.size, presence == :dropped(name)
  require draft.is_presence_for(presence, source.blocks[target].conditions, given)
  claim is_question_needed(name, source, given)

  conditions = source.blocks[target].conditions
  prove every at, condition in conditions {
    if is_chosen(conditions[..at], given) { is_needed(condition.subject, source, given) }
  } by {
    prove is_consulted_by(:answer(condition.subject), source.blocks[target], given)
  }
}

spec fn are_tried(source: Template, given: Answers) -> Bool {
  every blank: Blank {
    if is_needed(blank, source, given) { is_tried(blank, source, given) }
  }
}

spec fn is_tried(blank: Blank, source: Template, given: Answers) -> Bool {
  opaque

  source.questions.get(blank.question) is some(question)
    and questions.is_askable(blank, source.questions)
    and needs.is_usable(blank, given)
      == (questions.has_answer(question, given)
        and if wants_pronoun(blank, given) { knows_pronoun(blank.question, given) })
}

proof fn consulted_was_tried(
  blank: Blank,
  paragraphs: [Paragraph],
  source: Template,
  given: Answers,
) {
  require draft.is_draft_of(paragraphs, source, given),
    is_consulted(:answer(blank), source.blocks, given)
  claim blank.fill(given) returns _
  claim fills_when_usable(blank, given)
}

proof fn needed_was_tried(paragraphs: [Paragraph], source: Template, given: Answers) {
  require draft.is_draft_of(paragraphs, source, given)
  claim are_tried(source, given)

  prove every blank: Blank {
    if is_needed(blank, source, given) { is_tried(blank, source, given) }
  } by {
    reached_is_declared(:answer(blank), source, given)
  }
}

proof fn clear_means_fillable(
  form: [Field],
  source: Template,
  given: Answers,
  objections: Objections,
) {
  require covers(form, source, given),
    are_declared(form, source),
    are_needed(objections.conflicts, source, given)
  require every name, _ in objections.faults { is_question_needed(name, source, given) }
  require every field in form { has_a_use(field, source, given) }
  require are_tried(source, given)
  claim (every field in form { is_clear(field, given, objections) })
    == (is_fillable(source, given)
      and objections.conflicts.is_empty()
      and objections.faults.is_empty())

  if every field in form { is_clear(field, given, objections) } {
    prove is_fillable(source, given)
    prove every conflict in objections.conflicts { asks(form, conflict.question, false) }
  }
}

spec fn has_fault(source: Template, given: Answers) -> Bool {
  any need: Need {
    is_reached(need, source, given) and need.is_faulty(source.formulas, given)
  }
}

proof fn reached_leads_on(need: Need, cause: Need, source: Template, given: Answers) {
  require is_reached(need, source, given), leads_to(need, cause, source.formulas, given)
  claim is_reached(cause, source, given)

  prove every start: Need {
    if leads_to(start, need, source.formulas, given) {
      leads_to(start, cause, source.formulas, given)
    }
  } by {
    needs.leads_further(start, need, cause, source.formulas, given)
  }
}

proof fn faults_are_needed(
  found: Map<Text, Fault>,
  needed: [Need],
  source: Template,
  given: Answers,
) {
  require every need: Need { needed.has(need) == is_reached(need, source, given) }
  require every name: Text {
    found.has(name) == faults.is_blamed(name, needed, source.formulas, given)
  }

  claim every name, _ in found { is_question_needed(name, source, given) }
  claim found.is_empty() != has_fault(source, given)
  claim every name: Text { found.has(name) == is_at_fault(name, source, given) }

  prove every need in needed {
    every blank: Blank {
      if faults.blames(need, :answer(blank), source.formulas, given) {
        is_needed(blank, source, given) and has_fault(source, given)
      }
    }
  } by {
    blamed_is_needed(need, source, given)
  }

  prove every need in needed {
    if need.is_faulty(source.formulas, given) { not found.is_empty() }
  } by {
    reached_is_declared(need, source, given)
    faults.some_answer_is_blamed(need, source.formulas, source.questions, given)
    prove every blank: Blank {
      if faults.blames(need, :answer(blank), source.formulas, given) { found.has(blank.question) }
    }
  }
}

proof fn blamed_is_needed(need: Need, source: Template, given: Answers) {
  require is_reached(need, source, given)
  claim every blank: Blank {
    if faults.blames(need, :answer(blank), source.formulas, given) {
      is_needed(blank, source, given) and has_fault(source, given)
    }
  } by {
    reached_leads_on(need, :answer(blank), source, given)
  }
}

spec fn have_values(source: Template, given: Answers) -> Bool {
  every need: Need {
    if is_consulted(need, source.blocks, given) { need.has_value(source.formulas, given) }
  }
}

spec fn fills_when_usable(blank: Blank, given: Answers) -> Bool {
  opaque

  blank.fill(given) returns _ and (blank.fill(given) is not none) == needs.is_usable(blank, given)
}

proof fn ready_means_values(paragraphs: [Paragraph], source: Template, given: Answers) {
  require draft.is_draft_of(paragraphs, source, given)
  claim agreement.is_ready(source, given)
    == (have_values(source, given) and not has_broken_reference(source, given))

  prove every blank: Blank {
    if is_consulted(:answer(blank), source.blocks, given) { fills_when_usable(blank, given) }
  } by {
    consulted_was_tried(blank, paragraphs, source, given)
  }

  if agreement.is_ready(source, given) {
    prove have_values(source, given)
    prove not has_broken_reference(source, given)
  }

  if have_values(source, given) {
    prove every block in source.blocks { block_has_values(block, source.formulas, given) } by {
      prove every need: Need {
        if is_consulted_by(need, block, given) { is_consulted(need, source.blocks, given) }
      }

      consulted_values_suffice(block, source, given)
    }

    if not has_broken_reference(source, given) { blocks_make_ready(source, given) }
  }
}

proof fn blocks_make_ready(source: Template, given: Answers) {
  require every block in source.blocks { block_has_values(block, source.formulas, given) }
  require every blank: Blank {
    if is_consulted(:answer(blank), source.blocks, given) { fills_when_usable(blank, given) }
  }

  require not has_broken_reference(source, given)
  claim agreement.is_ready(source, given)

  prove every block in source.blocks {
    every piece in block.pieces {
      if is_chosen(block.conditions, given) {
        agreement.is_piece_ready(piece, source, given)
          and if is_chosen(piece.conditions, given) and piece.content is :blank(blank) {
            blank.fill(given) returns _
          }
      }
    }
  } by {
    if is_chosen(block.conditions, given) {
      prove has_values(piece, source.formulas, given) and not is_broken(piece, source.blocks, given)
      if piece.content is :reference(target) {
        prove target < source.blocks.size
          and block_has_values(source.blocks[target], source.formulas, given)
      }

      if is_chosen(piece.conditions, given) and piece.content is :blank(blank) {
        blank_is_consulted(blank, piece, block, source, given)
      }

      values_make_ready(piece, source, given)
    }
  }
}

proof fn blank_is_consulted(
  blank: Blank,
  piece: Piece,
  block: Block,
  source: Template,
  given: Answers,
) {
  require source.blocks.has(block), block.pieces.has(piece), piece.content == :blank(blank)
  require is_chosen(block.conditions, given), is_chosen(piece.conditions, given)
  claim is_consulted(:answer(blank), source.blocks, given)
}

proof fn values_make_ready(piece: Piece, source: Template, given: Answers) {
  require has_values(piece, source.formulas, given)
  require if is_chosen(piece.conditions, given) and piece.content is :blank(blank) {
    fills_when_usable(blank, given)
  }

  require if piece.content is :reference(target) {
    source.blocks.get(target) is some(heading)
      and heading.role is :clause(_)
      and draft.is_decided(heading.conditions, given)
  }

  claim agreement.is_piece_ready(piece, source, given) or is_broken(piece, source.blocks, given)
}

spec fn block_has_values(block: Block, formulas: [Formula], given: Answers) -> Bool {
  draft.is_decided(block.conditions, given)
    and if is_chosen(block.conditions, given) {
      every piece in block.pieces { has_values(piece, formulas, given) }
    }
}

proof fn consulted_values_suffice(block: Block, source: Template, given: Answers) {
  require template.is_declared(block, source.questions)
  require every need: Need {
    if is_consulted_by(need, block, given) { need.has_value(source.formulas, given) }
  }

  claim block_has_values(block, source.formulas, given)

  needs.deciders_have_values(block.conditions, source.formulas, source.questions, given)
  prove every need: Need {
    if decides(need, block.conditions, given) { is_consulted_by(need, block, given) }
  }

  if is_chosen(block.conditions, given) {
    prove every piece in block.pieces { has_values(piece, source.formulas, given) } by {
      prove every need: Need {
        if is_consulted_for(need, piece, given) { is_consulted_by(need, block, given) }
      }

      needs.deciders_have_values(piece.conditions, source.formulas, source.questions, given)
      prove every need: Need {
        if decides(need, piece.conditions, given) { is_consulted_for(need, piece, given) }
      }

      if is_chosen(piece.conditions, given) and needs.of_content(piece.content) is some(need) {
        prove is_consulted_for(need, piece, given)
      }
    }
  }
}

spec fn has_values(piece: Piece, formulas: [Formula], given: Answers) -> Bool {
  opaque

  draft.is_decided(piece.conditions, given)
    and if is_chosen(piece.conditions, given) and needs.of_content(piece.content) is some(need) {
      need.has_value(formulas, given)
    }
}

proof fn ready_means_fillable(paragraphs: [Paragraph], source: Template, given: Answers) {
  require draft.is_draft_of(paragraphs, source, given)
  claim agreement.is_ready(source, given)
    == (is_fillable(source, given)
      and not has_fault(source, given)
      and not has_broken_reference(source, given))

  ready_means_values(paragraphs, source, given)
  prove every start: Need {
    if is_consulted(start, source.blocks, given) {
      start.has_value(source.formulas, given) == needs.is_all_met(start, source.formulas, given)
    }
  } by {
    needs.value_needs_all(start, source.formulas, source.questions, given)
  }

  prove have_values(source, given) == are_met(source, given)
  met_means_fillable(source, given)
}

spec fn are_met(source: Template, given: Answers) -> Bool {
  every need: Need {
    if is_reached(need, source, given) { need.is_met(source.formulas, given) }
  }
}

proof fn met_means_fillable(source: Template, given: Answers) {
  claim are_met(source, given) == (is_fillable(source, given) and not has_fault(source, given))
}

spec fn covers(form: [Field], source: Template, given: Answers) -> Bool {
  every blank: Blank {
    if is_needed(blank, source, given) { asks_for(form, blank, given) }
  }
}

proof fn reached_is_declared(need: Need, source: Template, given: Answers) {
  require is_reached(need, source, given)
  claim need.is_declared(source.questions, source.formulas)
  claim is_consulted(need, source.blocks, given)
    or if need is :answer(blank) { needs.is_plain(blank) }

  prove every start: Need {
    if is_consulted(start, source.blocks, given) and leads_to(start, need, source.formulas, given) {
      need.is_declared(source.questions, source.formulas)
        and (need == start or if need is :answer(blank) { needs.is_plain(blank) })
    }
  } by {
    needs.reached_is_declared(start, need, source.formulas, source.questions, given)
  }
}
