// Why the form's fields are all settled exactly when the agreement is ready.
part of form

spec fn knows_pronoun(name: Text, given: Answers) -> Bool {
  given.parties_for(name) is some([party]) and party.pronoun is not none
}

spec fn is_accepted(question: Question, given: Answers, objections: Objections) -> Bool {
  questions.has_answer(question, given)
    and not objections.faults.has(question.name)
    and every clash in objections.clashes { clash.question != question.name }
}

spec fn is_clear(field: Field, given: Answers, objections: Objections) -> Bool {
  if field.part is :pronoun {
    knows_pronoun(field.question.name, given)
  } else {
    is_accepted(field.question, given, objections)
  }
}

spec fn are_judged(form: [Field], given: Answers, objections: Objections) -> Bool {
  (every field in form { field.is_settled() })
    == every field in form { is_clear(field, given, objections) }
}

spec fn are_declared(form: [Field], source: Template) -> Bool {
  every field in form { source.questions.get(field.question.name) == field.question }
}

spec fn is_fillable(source: Template, given: Answers) -> Bool {
  every blank: Blank {
    if is_needed(blank, source, given) { blank.fill(given) is not none }
  }
}

// Whether some chosen text refers to a clause that's dropped.
spec fn has_broken_reference(source: Template, given: Answers) -> Bool {
  any block in source.blocks {
    is_chosen(block.conditions, given)
      and any piece in block.pieces { is_broken(piece, source.blocks, given) }
  }
}

spec fn is_broken(piece: Piece, blocks: [Block], given: Answers) -> Bool {
  is_chosen(piece.conditions, given)
    and piece.content is :reference(target)
    and blocks.get(target) is some(heading)
    and draft.is_decided(heading.conditions, given)
    and not is_chosen(heading.conditions, given)
}

spec fn are_needed(clashes: [Conflict], source: Template, given: Answers) -> Bool {
  every clash in clashes { is_question_needed(clash.question, source, given) }
}

spec fn is_question_needed(name: Text, source: Template, given: Answers) -> Bool {
  any blank: Blank { blank.question == name and is_needed(blank, source, given) }
}

spec fn is_conflict(clash: Conflict, paragraphs: [Paragraph]) -> Bool {
  paragraphs.get(clash.source) is some(paragraph)
    and paragraph.presence is :kept
    and (any span in paragraph.spans {
      span.presence is :kept and span.piece.content == :reference(clash.target)
    })
    and paragraphs.get(clash.target) is some(heading)
    and heading.presence == :dropped(clash.question)
}

spec fn is_sound(span: Span, paragraphs: [Paragraph]) -> Bool {
  not (span.presence is :kept
    and span.piece.content is :reference(target)
    and paragraphs.get(target) is some(heading)
    and heading.presence is :dropped(_))
}

spec fn are_sound(some_paragraphs: [Paragraph], paragraphs: [Paragraph]) -> Bool {
  every paragraph in some_paragraphs {
    if paragraph.presence is :kept {
      every span in paragraph.spans { is_sound(span, paragraphs) }
    }
  }
}

proof fn clashes_are_broken_references(
  clashes: [Conflict],
  paragraphs: [Paragraph],
  source: Template,
  given: Answers,
) {
  require draft.is_draft_of(paragraphs, source, given)
  require every clash in clashes { is_conflict(clash, paragraphs) }
  require not clashes.is_empty() or are_sound(paragraphs, paragraphs)
  claim clashes.is_empty() != has_broken_reference(source, given)
  claim are_needed(clashes, source, given) by {
    prove every clash in clashes { is_question_needed(clash.question, source, given) } by {
      dropping_question_is_needed(
        clash.question,
        paragraphs[clash.target].presence,
        source,
        clash.target,
        given,
      )
    }
  }
}

proof fn dropping_question_is_needed(
  name: Text,
  presence: Presence,
  source: Template,
  target: Size,
  given: Answers,
) {
  require target < source.blocks.size, presence == :dropped(name)
  require draft.is_presence_for(presence, source.blocks[target].conditions, given)
  claim is_question_needed(name, source, given)

  conditions = source.blocks[target].conditions
  prove every at, condition in conditions {
    if is_chosen(conditions[..at], given) { is_needed(condition.subject, source, given) }
  }
}

spec fn are_tried(source: Template, given: Answers) -> Bool {
  every blank: Blank {
    if is_needed(blank, source, given) { blank.fill(given) returns _ }
  }
}

proof fn needed_was_tried(paragraphs: [Paragraph], source: Template, given: Answers) {
  require draft.is_draft_of(paragraphs, source, given)
  claim are_tried(source, given)
}

proof fn clear_means_fillable(
  form: [Field],
  source: Template,
  given: Answers,
  objections: Objections,
) {
  require covers(form, source, given),
    are_declared(form, source),
    are_needed(objections.clashes, source, given)
  require every name, _ in objections.faults { is_question_needed(name, source, given) }
  require every field in form { has_a_use(field, source, given) }
  require are_tried(source, given)
  claim (every field in form { is_clear(field, given, objections) })
    == (is_fillable(source, given)
      and objections.clashes.is_empty()
      and objections.faults.is_empty())

  if every field in form { is_clear(field, given, objections) } {
    prove is_fillable(source, given)
    prove every clash in objections.clashes { asks(form, clash.question, false) }
  }
}

proof fn ready_means_fillable(source: Template, given: Answers) {
  claim agreement.is_ready(source, given)
    == (is_fillable(source, given) and not has_broken_reference(source, given))

  if agreement.is_ready(source, given) {
    prove is_fillable(source, given)
    prove not has_broken_reference(source, given)
  }

  if is_fillable(source, given) {
    prove every block in source.blocks { draft.is_decided(block.conditions, given) }
  }
}

spec fn covers(form: [Field], source: Template, given: Answers) -> Bool {
  every blank: Blank {
    if is_needed(blank, source, given) { asks_for(form, blank, given) }
  }
}

proof fn needed_is_askable(blank: Blank, source: Template, given: Answers) {
  require is_needed(blank, source, given)
  claim questions.is_askable(blank, source.questions)
}
