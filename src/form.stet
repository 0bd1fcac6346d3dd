// Derives the form: which fields the chosen text needs, and which paragraphs each one affects.
import unicode
import ./answers { Answers }
import ./blanks { Blank }
import ./draft { Draft }
import ./grammar { Pronoun }
import ./questions { Condition, Question }
import ./template { Block, Template }

pub data Field { question: Question, part: Part, status: Status }

// A question about parties has a field for each name, one for adding a name, and maybe a pronoun.
pub type Part = answer | name(row: Size) | pronoun
pub type Status = answered | optional | missing | invalid | conflict(Conflict)

// The answer to `question` drops the clause at `target`, which the block at `source` refers to.
pub data Conflict { question: Text, source: Size, target: Size }

pub fn Field.is_settled(self) -> Bool { @status is :answered | :optional }

// Returns what there is to choose from, which is nothing for a field that's typed.
pub fn Field.options(self) -> List<Text> {
  if @part is :pronoun { return Pronoun.all.map(pronoun => Text(pronoun.name)) }
  if @question.kind is :choice(options) { options } else { [] }
}

pub fn Field.value(self, given: Answers) -> Text {
  match @part {
    :answer => given.typed_for(@question.name)
    :name(row) => given.rows_for(@question.name).get(row)?.name else ""
    :pronoun => grammar.pronoun_for(given.parties_for(@question.name) else [])?.name else ""
  }
}

// The fields are in the order in which the text first needs them. So an answer only ever adds or
// removes fields after its own, and the form doesn't shift under the cursor.
pub fn fields(source: Template, given: Answers, drafted: Draft) -> List<Field> {
  clashes = conflicts(drafted)
  var result = List<Field>(), asked = Set<Text>(), pronouns_asked = Set<Text>()
  for block in source.blocks {
    for blank in consulted(block, given) {
      question = source.questions.get(blank.question) else panic("a blank's question is declared")
      if not asked.has(question.name) {
        asked.add(question.name)
        result += question_fields(question, given, clashes)
      }

      if blank.needs_pronoun(given) and not pronouns_asked.has(question.name) {
        pronouns_asked.add(question.name)
        status: Status = if blank.fill(given) is none { :missing } else { :answered }
        result.push(Field { question, part: :pronoun, status })
      }
    }
  }

  result
}

fn question_fields(question: Question, given: Answers, clashes: [Conflict]) -> List<Field> {
  accepted: Status = match clashes.first_where(clash => clash.question == question.name) {
    some(clash) => :conflict(clash)
    none => :answered
  }

  if question.kind is not :parties {
    status: Status = if question.is_answered(given) {
      accepted
    } else if is_unfilled(given.typed_for(question.name)) {
      :missing
    } else {
      :invalid
    }

    return [Field { question, part: :answer, status }]
  }

  var names = given.rows_for(question.name).map(party => party.name)
  if not is_unfilled(names.last() else "") or names.is_empty() { names.push("") }
  has_nobody = names.all(name => is_unfilled(name))
  List.filled_by(names.size, row => {
    status: Status = if is_unfilled(names[row]) {
      if has_nobody and row == 0 { :missing } else { :optional }
    } else if answers.is_wording(unicode.trim(names[row])) {
      accepted
    } else {
      :invalid
    }

    Field { question, part: :name(row), status }
  })
}

pub fn is_unfilled(typed: Str) -> Bool { unicode.trim(typed).is_empty() }

// Returns the blanks whose answers matter to this block, counting the subjects of its conditions.
fn consulted(block: Block, given: Answers) -> List<Blank> {
  var found = List<Blank>()
  if not consult(block.conditions, given, edit found) { return found }
  for piece in block.pieces {
    if consult(piece.conditions, given, edit found) and piece.content is :blank(blank) {
      found.push(blank)
    }
  }

  found
}

// Adds each condition's subject until one doesn't hold. Returns whether they all did.
fn consult(conditions: [Condition], given: Answers, edit found: List<Blank>) -> Bool {
  for condition in conditions {
    found.push(condition.subject)
    if condition.holds(given) != true { return false }
  }

  true
}

fn conflicts(drafted: Draft) -> List<Conflict> {
  var found = List<Conflict>()
  for source, paragraph in drafted.paragraphs {
    if paragraph.presence is not :kept { continue }
    for span in paragraph.spans {
      if span.presence is :kept
          and span.piece.content is :reference(target)
          and drafted.paragraphs[target].presence is :dropped(question) {
        found.push(Conflict { question, source, target })
      }
    }
  }

  found
}

// Whether this field has a say in the blank's wording.
pub fn Field.affects(self, blank: Blank, given: Answers) -> Bool {
  blank.question == @question.name and (@part is not :pronoun or blank.needs_pronoun(given))
}

// Returns the positions of the blocks that the field affects.
pub fn Field.affected_blocks(self, source: Template, given: Answers) -> List<Size> {
  var found = List<Size>()
  for at, block in source.blocks {
    if consulted(block, given).any(blank => @affects(blank, given)) { found.push(at) }
  }

  found
}
