// Derives the form: which fields the chosen text needs, and how each one stands.
import unicode
import ./agreement
import ./answers { Answers, is_unfilled }
import ./arithmetic
import ./blanks { Blank, wants_pronoun }
import ./draft { Draft, Paragraph, Presence, Span, is_chosen }
import ./faults { Fault }
import ./formulas { Formula }
import ./grammar { Pronoun }
import ./markup { Piece }
import ./needs { Need, decides, is_consulted_by, is_consulted_for, leads_to }
import ./questions { Question }
import ./template { Block, Template }

part proofs/form

pub data Field { question: Question, part: Part, status: Status }

// A question about parties has a field for each name, one for adding a name, and maybe a pronoun.
pub type Part = answer | name(row: Size) | pronoun
pub type Status = answered | optional | missing | invalid | conflict(Conflict) | faulty(Fault)

// The answer to `question` drops the clause at `target`, which the block at `referrer` refers to.
pub data Conflict { question: Text, referrer: Size, target: Size }

// What can hold an answer up, even though it can be read. The faults are by their questions' names.
data Objections { conflicts: List<Conflict>, faults: Map<Text, Fault> }

fn Objections.status_for(self, name: Text) -> Status {
  if @conflicts.first_where(conflict => conflict.question == name) is some(conflict) {
    return :conflict(conflict)
  }

  if @faults.get(name) is some(fault) { :faulty(fault) } else { :answered }
}

pub fn Field.is_settled(self) -> Bool { @status is :answered | :optional }

// Whether its answer is picked from options, as a pronoun is, and not typed freely.
pub fn Field.is_choice(self) -> Bool { @part is :pronoun or @question.kind is :choice(_) }

// Returns what there is to choose from, which is nothing for a field that's typed.
pub fn Field.options(self) -> List<Text> {
  if @part is :pronoun { return Pronoun.all.map(pronoun => Text(pronoun.name)) }
  if @question.kind is :choice(options) { options } else { [] }
}

pub fn Field.value(self, given: Answers) -> Text {
  match @part {
    :answer => given.typed_for(@question.name)
    :name(row) => given.rows_for(@question.name).get(row)?.name else ""
    :pronoun => grammar.pronoun_for(given.parties_for(@question.name) else [])?.name else ""
  }
}

pub spec fn is_needed(blank: Blank, source: Template, given: Answers) -> Bool {
  is_reached(:answer(blank), source, given)
}

// Whether it's in the chosen text, or decides if some text is chosen, or goes into an amount or a
// schedule that's in the chosen text.
spec fn is_reached(need: Need, source: Template, given: Answers) -> Bool {
  any start: Need {
    is_consulted(start, source.blocks, given) and leads_to(start, need, source.formulas, given)
  }
}

spec fn is_consulted(need: Need, blocks: [Block], given: Answers) -> Bool {
  any block in blocks { is_consulted_by(need, block, given) }
}

spec fn asks(form: [Field], name: Text, is_pronoun: Bool) -> Bool {
  any field in form {
    field.question.name == name and (field.part is :pronoun) == is_pronoun
  }
}

spec fn asks_for(form: [Field], blank: Blank, given: Answers) -> Bool {
  asks(form, blank.question, false)
    and if wants_pronoun(blank, given) { asks(form, blank.question, true) }
}

spec fn has_a_use(field: Field, source: Template, given: Answers) -> Bool {
  any blank: Blank {
    is_needed(blank, source, given)
      and blank.question == field.question.name
      and if field.part is :pronoun { wants_pronoun(blank, given) }
  }
}

spec fn has_no_repeats(form: [Field]) -> Bool {
  every later, field in form {
    every other in form[..later] {
      other.question.name != field.question.name or other.part != field.part
    }
  }
}

// Whether a faulty amount or schedule in the chosen text is put down to this question.
spec fn is_at_fault(name: Text, source: Template, given: Answers) -> Bool {
  any blank: Blank {
    blank.question == name and any need: Need {
      is_reached(need, source, given)
        and faults.blames(need, :answer(blank), source.formulas, given)
    }
  }
}

// A pronoun has no part in any amount.
spec fn shows_fault(field: Field, is_to_blame: Bool) -> Bool {
  if is_to_blame {
    field.status is not :answered or field.part is :pronoun
  } else {
    field.status is not :faulty(_)
  }
}

// The fields are in the order in which the text first needs them. So an answer only ever adds or
// removes fields after its own, and the form doesn't shift under the cursor.
pub fn fields(source: Template, given: Answers, drafted: Draft) -> List<Field> {
  proved require draft.is_draft_of(drafted.paragraphs, source, given)

  // It asks for all that's needed, for nothing else, and for nothing twice.
  claim every blank: Blank {
    if is_needed(blank, source, given) { asks_for(result, blank, given) }
  }

  claim every field in result { has_a_use(field, source, given) }
  claim has_no_repeats(result)

  // Whatever holds the agreement up is shown on a field, and nothing else is.
  claim result.all(field => field.is_settled()) == agreement.is_ready(source, given)

  // A fault is shown on each field that it comes from, and on no other.
  claim every field in result {
    shows_fault(field, is_at_fault(field.question.name, source, given))
  }

  needed = all_needed(source, given)
  objections = Objections {
    conflicts: conflicts_in(drafted),
    faults: faults.by_question(needed, source.formulas, given),
  }

  var form = Partial {}
  for done, need in needed {
    invariant every field in form.fields { has_a_use(field, source, given) }
    invariant are_judged(form.fields, given, objections) and are_declared(form.fields, source)
    invariant are_marked(form.fields, objections)
    invariant every each in needed[..done] {
      if each is :answer(blank) { asks_for(form.fields, blank, given) }
    }

    :answer(blank) = need else continue
    prove is_needed(blank, source, given)
    proof reached_is_declared(need, source, given)
    question = source.questions.get(blank.question) else panic("a blank's question is declared")
    form.ask(question, given, objections)
    if blank.needs_pronoun(given) { form.ask_pronoun(question, blank.fill(given) is not none) }
  }

  proof conflicts_are_broken_references(objections.conflicts, drafted.paragraphs, source, given)
  proof faults_are_needed(objections.faults, needed, source, given)
  proof needed_was_tried(drafted.paragraphs, source, given)
  proof clear_means_fillable(form.fields, source, given, objections)
  proof ready_means_fillable(drafted.paragraphs, source, given)
  form.fields
}

// The fields so far, and the names of the questions that they ask.
type Partial {
  fields: List<Field> = [],
  asked: Set<Text> = Set(),
  pronouns_asked: Set<Text> = Set(),
}
  claim every name: Text { @asked.has(name) == asks(@fields, name, false) }
  claim every name: Text { @pronouns_asked.has(name) == asks(@fields, name, true) }
  claim has_no_repeats(@fields)
  claim every method {
    (old @fields).is_prefix_of(@fields)
      and (every name: Text {
        if asks(old @fields, name, false) { asks(@fields, name, false) }
      })
      and every name: Text {
        if asks(old @fields, name, true) { asks(@fields, name, true) }
      }
  }

fn Partial.ask(edit self, question: Question, given: Answers, objections: Objections) {
  claim asks(@fields, question.name, false)
  claim if are_marked(old @fields, objections) { are_marked(@fields, objections) }
  claim if are_judged(old @fields, given, objections) { are_judged(@fields, given, objections) }
  claim every field in @fields {
    (old @fields).has(field) or (field.question == question and field.part is not :pronoun)
  }

  if @asked.has(question.name) { return }
  @asked.add(question.name)
  @fields += question_fields(question, given, objections)
}

fn Partial.ask_pronoun(edit self, question: Question, is_known: Bool) {
  claim asks(@fields, question.name, true)
  claim every field in @fields {
    (old @fields).has(field) or field.status is :answered | :missing
  }

  claim @fields == old @fields
    or (@fields.size == old @fields.size + 1
      and @fields[old @fields.size].is_settled() == is_known
      and @fields[old @fields.size].part is :pronoun
      and @fields[old @fields.size].question == question)
  claim every field in @fields {
    (old @fields).has(field) or (field.question == question and field.part is :pronoun)
  }

  if @pronouns_asked.has(question.name) { return }
  @pronouns_asked.add(question.name)
  @fields.push(Field {
    question,
    part: :pronoun,
    status: if is_known { :answered } else { :missing },
  })
}

fn question_fields(question: Question, given: Answers, objections: Objections) -> List<Field> {
  claim not result.is_empty() and has_no_repeats(result) and are_marked(result, objections)
  claim every field in result { field.question == question and field.part is not :pronoun }
  claim (every field in result { field.is_settled() }) == is_accepted(question, given, objections)

  accepted = objections.status_for(question.name)
  if question.kind is not :parties {
    status: Status = if question.is_answered(given) {
      accepted
    } else if is_unfilled(given.typed_for(question.name)) {
      :missing
    } else {
      :invalid
    }

    return [Field { question, part: :answer, status }]
  }

  var names = given.rows_for(question.name).map(party => party.name)
  if not is_unfilled(names.last() else "") or names.is_empty() { names.push("") }
  has_nobody = names.all(name => is_unfilled(name))
  List.filled_by(names.size, row => {
    status: Status = if is_unfilled(names[row]) {
      if has_nobody and row == 0 { :missing } else { :optional }
    } else if answers.is_wording(unicode.trim(names[row])) {
      accepted
    } else {
      :invalid
    }

    Field { question, part: :name(row), status }
  })
}

fn all_needed(source: Template, given: Answers) -> List<Need> {
  claim every need: Need { result.has(need) == is_reached(need, source, given) }

  var found = List<Need>(), seen = Set<Need>()
  for at, block in source.blocks {
    invariant every need: Need { found.has(need) == seen.has(need) }
    invariant every need: Need {
      seen.has(need) == any start: Need {
        is_consulted(start, source.blocks[..at], given)
          and leads_to(start, need, source.formulas, given)
      }
    }

    found += needs.follow(needs.in_block(block, given), source.formulas, given, edit seen)
  }

  found
}

fn conflicts_in(drafted: Draft) -> List<Conflict> {
  claim every conflict in result { is_conflict(conflict, drafted.paragraphs) }
  claim not result.is_empty() or are_sound(drafted.paragraphs, drafted.paragraphs)

  var found = List<Conflict>()
  for referrer, paragraph in drafted.paragraphs {
    if paragraph.presence is not :kept { continue }
    for span in paragraph.spans {
      if span.presence is :kept
          and span.piece.content is :reference(target)
          and drafted.paragraphs[target].presence is :dropped(question) {
        found.push(Conflict { question, referrer, target })
      }
    }
  }

  found
}
