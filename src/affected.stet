// Finds the text that a field affects, directly or through an amount or a schedule.
import ./answers { Answers }
import ./blanks { Blank, wants_pronoun }
import ./form { Field }
import ./formulas { Formula }
import ./markup { Piece }
import ./needs { Need, is_consulted_by, leads_to }
import ./template { Block, Template }

part proofs/affected

// What one field has a say in. `amounts` has whether that's so for each formula's result.
pub type Influence { field: read Field, amounts: List<Bool> }

spec fn goes_into(field: Field, need: Need, formulas: [Formula], given: Answers) -> Bool {
  opaque

  any blank: Blank {
    leads_to(need, :answer(blank), formulas, given)
      and blank.question == field.question.name
      and if field.part is :pronoun { wants_pronoun(blank, given) }
  }
}

spec fn has_a_say(field: Field, block: Block, formulas: [Formula], given: Answers) -> Bool {
  any need: Need {
    is_consulted_by(need, block, given) and goes_into(field, need, formulas, given)
  }
}

pub fn Influence.new(field: Field, source: Template, given: Answers) -> Influence {
  claim result.field == field and result.amounts.size == source.formulas.size
  claim are_affected(field, result.amounts, source.formulas, given)

  var influence = Influence { field, amounts: [] }
  for at in 0..source.formulas.size {
    proof affected_by_parts(field, at, influence.amounts, source, given)
    parts = needs.parts(:amount(at), source.formulas, given)
    is_reached = parts.any(part => influence.reaches(part, given))
    influence.amounts.push(is_reached)
  }

  influence
}

// Whether the field has a say in the need's wording.
fn Influence.reaches(self, need: Need, given: Answers) -> Bool {
  claim result == is_affected(@field, need, @amounts, given)

  match need {
    :answer(blank) => blank.question == @field.question.name
      and (@field.part is not :pronoun or blank.needs_pronoun(given))
    :amount(at) => @amounts[at]
    :schedule(schedule) => needs.in_schedule(schedule).any(part => @reaches(part, given))
  }
}

// Whether the field has a say in the piece's wording, or in any phrase around it.
pub fn Influence.changes(self, piece: Piece, given: Answers) -> Bool {
  (needs.of_content(piece.content) is some(need) and @reaches(need, given))
    or piece.conditions.any(each => @reaches(:answer(each.subject), given))
}

// Returns the positions of the blocks that the field affects.
pub fn blocks(field: Field, source: Template, given: Answers) -> List<Size> {
  claim every at, block in source.blocks {
    result.has(at) == has_a_say(field, block, source.formulas, given)
  }

  influence = Influence(field, source, given)
  var found = List<Size>()
  for at, block in source.blocks {
    invariant every earlier in found { earlier < at }
    invariant every done in 0..at {
      found.has(done) == has_a_say(field, source.blocks[done], source.formulas, given)
    }

    proof affected_by_needs(field, block, influence.amounts, source, given)
    if needs.in_block(block, given).any(need => influence.reaches(need, given)) { found.push(at) }
  }

  found
}
