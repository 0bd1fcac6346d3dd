// A template with the answers so far applied to it, for both the screen and the agreement.
import ./answers { Answers }
import ./markup { Piece }
import ./numbering { Number, printed }
import ./questions { Condition }
import ./template { Block, Template }
import ./worksheet { Outcome }

part proofs/draft

// `question` is the outermost one that keeps the text out.
pub type Presence = kept | dropped(question: Text) | undecided(question: Text)

// `text` is none for a blank with no answer, a calculation with no result, or a reference to a
// clause that isn't kept. A span's presence is within its paragraph, which may itself be dropped.
pub data Span { piece: Piece, presence: Presence, text: Text? }

// `label` is the clause number as it's printed, or empty.
pub data Paragraph { presence: Presence, label: Text, spans: List<Span> }

// There's a paragraph for each of the template's blocks, even those that are dropped.
pub data Draft { paragraphs: List<Paragraph> }

pub spec fn is_chosen(conditions: [Condition], given: Answers) -> Bool {
  every condition in conditions { condition.holds(given) == true }
}

// Whether the answers settle if the text is in or out. A condition inside one that fails is moot.
pub spec fn is_decided(conditions: [Condition], given: Answers) -> Bool {
  every at, condition in conditions {
    if is_chosen(conditions[..at], given) { condition.holds(given) is not none }
  }
}

pub spec fn is_presence_for(presence: Presence, conditions: [Condition], given: Answers) -> Bool {
  (presence is :kept) == is_chosen(conditions, given)
    and (presence is not :undecided(_)) == is_decided(conditions, given)
    and (if presence is :dropped(question) { is_dropped_by(question, conditions, given) })
    and were_tried(conditions, given)
}

spec fn is_dropped_by(question: Text, conditions: [Condition], given: Answers) -> Bool {
  opaque

  any at, condition in conditions {
    condition.subject.question == question
      and is_chosen(conditions[..at], given)
      and condition.holds(given) == false
  }
}

// A proof takes a call that never returns for one that gives none, so this rules that out.
spec fn were_tried(conditions: [Condition], given: Answers) -> Bool {
  opaque

  every at, condition in conditions {
    if is_chosen(conditions[..at], given) { condition.subject.fill(given) returns _ }
  }
}

pub fn presence_of(conditions: [Condition], given: Answers) -> Presence {
  claim is_presence_for(result, conditions, given)

  for condition in conditions {
    holds = condition.holds(given) else return :undecided(condition.subject.question)
    if not holds { return :dropped(condition.subject.question) }
  }

  :kept
}

pub spec fn chosen_depth(block: Block, given: Answers) -> Int {
  if block.role is :clause(depth) and is_chosen(block.conditions, given) { depth } else { 0 }
}

// Returns a number for each block, which is empty unless it's the heading of a chosen clause.
pub fn clause_numbers(blocks: [Block], given: Answers) -> List<Number> {
  proved require template.is_nested(blocks)
  claim result.size == blocks.size
  claim every at, block in blocks { result[at].size == chosen_depth(block, given) }
  claim numbering.is_consecutive(result)

  // A printed number can only mean one clause.
  claim every later in 0..result.size {
    every earlier in 0..later {
      result[earlier].is_empty() or printed(result[earlier]) != printed(result[later])
    }
  }

  var depths = List<Size>()
  for block in blocks {
    is_kept = presence_of(block.conditions, given) is :kept
    depths.push(if block.role is :clause(depth) and is_kept { depth } else { 0 })
  }

  prove every at, depth in depths { depth <= numbering.last_depth(depths[..at]) + 1 } by {
    if depth > 1 {
      chosen_parent_is_numbered(blocks[..at], depths[..at], depth - 1, blocks[at].conditions, given)
    }
  }

  numbers = numbering.assign(depths)
  proof numbering.all_labels_differ(numbers)
  numbers
}

fn text_of(piece: Piece, numbers: [Number], outcomes: [Outcome], given: Answers) -> Text? {
  match piece.content {
    :words(words) => words
    :space => " "
    :period => "."
    :blank(blank) => blank.fill(given)
    :calculation(calculation) => calculation.fill(outcomes, given)
    :reference(target) => if numbers[target].is_empty() {
      none
    } else {
      numbering.label(numbers[target])
    }
  }
}

pub spec fn is_span_for(
  span: Span,
  piece: Piece,
  numbers: [Number],
  outcomes: [Outcome],
  given: Answers,
) -> Bool {
  span.piece == piece
    and is_presence_for(span.presence, piece.conditions, given)
    and match piece.content {
      :blank(blank) => blank.fill(given) returns _ and span.text == blank.fill(given)
      :calculation(calculation) => calculation.fill(outcomes, given) returns _
        and span.text == calculation.fill(outcomes, given)
      :reference(target) => target < numbers.size
        and if numbers[target].is_empty() {
          span.text is none
        } else {
          span.text is some(text) and text == printed(numbers[target])
        }
      :words(words) => span.text == words
      :space => span.text == " "
      :period => span.text == "."
    }
}

fn spans_of(pieces: [Piece], numbers: [Number], outcomes: [Outcome], given: Answers) -> List<Span> {
  claim result.size == pieces.size
  claim every at, span in result { is_span_for(span, pieces[at], numbers, outcomes, given) }

  var spans = List<Span>()
  for piece in pieces {
    presence = presence_of(piece.conditions, given)
    spans.push(Span { piece, presence, text: text_of(piece, numbers, outcomes, given) })
  }

  spans
}

pub spec fn is_paragraph_for(
  paragraph: Paragraph,
  block: Block,
  numbers: [Number],
  outcomes: [Outcome],
  given: Answers,
) -> Bool {
  is_presence_for(paragraph.presence, block.conditions, given)
    and paragraph.spans.size == block.pieces.size
    and every at, span in paragraph.spans {
      is_span_for(span, block.pieces[at], numbers, outcomes, given)
    }
}

// What's kept, dropped or undecided in the draft is just what the answers make so.
pub spec fn is_draft_of(paragraphs: [Paragraph], source: Template, given: Answers) -> Bool {
  paragraphs.size == source.blocks.size
    and every at, paragraph in paragraphs { is_outline_of(paragraph, source.blocks[at], given) }
}

pub spec fn is_outline_of(paragraph: Paragraph, block: Block, given: Answers) -> Bool {
  is_presence_for(paragraph.presence, block.conditions, given)
    and paragraph.spans.size == block.pieces.size
    and every at, span in paragraph.spans {
      span.piece == block.pieces[at]
        and is_presence_for(span.presence, span.piece.conditions, given)
        and if span.piece.content is :blank(blank) { blank.fill(given) returns _ }
    }
}

pub fn Draft.new(source: Template, given: Answers) -> Draft {
  claim is_draft_of(result.paragraphs, source, given)
  claim every at, paragraph in result.paragraphs {
    is_paragraph_for(
      paragraph,
      source.blocks[at],
      clause_numbers(source.blocks, given),
      worksheet.work_out(source.formulas, given),
      given,
    ) and paragraph.label == printed(clause_numbers(source.blocks, given)[at])
  }

  // A reference is only filled in if its target is kept, and then shows the label on that heading.
  claim every paragraph in result.paragraphs {
    every span in paragraph.spans {
      if span.piece.content is :reference(target) and span.text is some(shown) {
        result.paragraphs[target].presence is :kept and shown == result.paragraphs[target].label
      }
    }
  }

  numbers = clause_numbers(source.blocks, given)
  outcomes = worksheet.work_out(source.formulas, given)
  var paragraphs = List<Paragraph>()
  for at, block in source.blocks {
    invariant paragraphs.size == at
    invariant every done, paragraph in paragraphs {
      is_paragraph_for(paragraph, source.blocks[done], numbers, outcomes, given)
        and paragraph.label == printed(numbers[done])
    }

    paragraphs.push(Paragraph {
      presence: presence_of(block.conditions, given),
      label: numbering.label(numbers[at]),
      spans: spans_of(block.pieces, numbers, outcomes, given),
    })
  }

  prove every at, paragraph in paragraphs {
    is_outline_of(paragraph, source.blocks[at], given)
  } by {
    paragraph_has_outline(paragraph, source.blocks[at], numbers, outcomes, given)
  }

  Draft { paragraphs }
}
