// The finished agreement. `finish` is the only source of its text.
import ./answers { Answers }
import ./arithmetic
import ./blanks { Blank }
import ./draft { Draft, Paragraph, Span, chosen_depth, is_chosen, is_decided }
import ./markup { Piece }
import ./numbering { Number, printed }
import ./template { Block, Template }
import ./wording { Part }
import ./worksheet { Outcome }

part proofs/agreement

// Nothing is left undecided, every blank and calculation in the chosen text can be filled, and
// every reference in it is to a chosen clause.
pub spec fn is_ready(source: Template, given: Answers) -> Bool {
  every block in source.blocks {
    is_decided(block.conditions, given)
      and if is_chosen(block.conditions, given) {
        every piece in block.pieces { is_piece_ready(piece, source, given) }
      }
  }
}

pub spec fn is_piece_ready(piece: Piece, source: Template, given: Answers) -> Bool {
  is_decided(piece.conditions, given)
    and if is_chosen(piece.conditions, given) {
      match piece.content {
        :blank(blank) => blank.fill(given) is not none
        :calculation(calculation) => arithmetic.can_be_written(calculation, source.formulas, given)
        :reference(target) =>
          target < source.blocks.size and chosen_depth(source.blocks[target], given) > 0
        else => true
      }
    }
}

// Returns none if the agreement isn't ready.
pub fn finish(source: Template, given: Answers) -> Text? {
  spec numbers = draft.clause_numbers(source.blocks, given)
  spec outcomes = worksheet.work_out(source.formulas, given)
  claim (result is not none) == is_ready(source, given)
  claim if result is some(text) {
    text == wording.agreement(source.blocks, numbers, outcomes, given)
  }

  paragraphs = Draft(source, given).paragraphs
  if not paragraphs.all(paragraph => is_complete(paragraph)) { return none }

  prove numbers.size == paragraphs.size
  var lines = List<Text>()
  for at, paragraph in paragraphs {
    invariant lines == wording.lines(source.blocks[..at], numbers, outcomes, given)

    prove source.blocks[..at + 1][..at] == source.blocks[..at]
    if paragraph.presence is not :kept { continue }
    line = line_for(paragraph)
    proof kept_spans_are_chosen(paragraph.spans, source.blocks[at].pieces, numbers, outcomes, given)
    proof prefix_shows_number(numbers[at])
    prove line == wording.line(source.blocks[at], numbers[at], numbers, outcomes, given)
    if not line.is_empty() { lines.push(line) }
  }

  lines.join("\n\n") + "\n"
}

spec fn has_heading(lines: [List<u8>], number: [Int]) -> Bool {
  any line in lines { line.starts_with(printed(number)) }
}

// Whatever number a reference shows, a reader of the agreement finds a line that starts with it.
pub proof fn every_number_has_its_heading(source: Template, given: Answers) {
  spec blocks = source.blocks
  spec numbers = draft.clause_numbers(blocks, given)
  spec outcomes = worksheet.work_out(source.formulas, given)
  claim every at, number in numbers {
    number.is_empty() or has_heading(wording.lines(blocks, numbers, outcomes, given), number)
  } by {
    if not number.is_empty() { heading_is_a_line(blocks, numbers, outcomes, given, at) }
  }
}

// In a finished agreement, each amount or schedule in the chosen text is right for these answers.
pub proof fn every_calculation_is_right(
  source: Template,
  given: Answers,
  block: Block,
  piece: Piece,
) {
  spec numbers = draft.clause_numbers(source.blocks, given)
  spec outcomes = worksheet.work_out(source.formulas, given)

  require is_ready(source, given), source.blocks.has(block), block.pieces.has(piece)
  require is_chosen(block.conditions, given), is_chosen(piece.conditions, given)

  claim if piece.content is :calculation(calculation)
      and calculation.fill(outcomes, given) returns _ {
    arithmetic.states(
      wording.text_for(piece.content, numbers, outcomes, given),
      calculation,
      source.formulas,
      given,
    )
  }
}

fn is_complete(paragraph: Paragraph) -> Bool {
  match paragraph.presence {
    :kept => paragraph.spans.all(span => is_filled(span))
    :dropped(_) => true
    :undecided(_) => false
  }
}

fn is_filled(span: Span) -> Bool {
  match span.presence {
    :kept => span.text is not none
    :dropped(_) => true
    :undecided(_) => false
  }
}

fn line_for(paragraph: Paragraph) -> Text {
  proved require every span in paragraph.spans {
    if span.presence is :kept { has_own_text(span) }
  }

  claim result
    == (
      prefix_for(paragraph.label)
        + wording.sentence(parts_of(paragraph.spans.filter(span => span.presence is :kept)))
    ).trim_end_chars(wording.ascii_spaces)

  spans = tidy(paragraph.spans.filter(span => span.presence is :kept))
  words = spans.map(span => span.text else panic("a complete paragraph has no gaps")).join("")
  (number_prefix(paragraph) + words).trim_end()
}

// Returns "3. " for a clause, "3.1 " for a subclause, and nothing for other paragraphs.
pub fn number_prefix(paragraph: Paragraph) -> Text {
  claim result == prefix_for(paragraph.label)

  label = paragraph.label
  if label.is_empty() { "" } else if label.has('.') { "{label} " } else { "{label}. " }
}

spec fn says_something(span: Span) -> Bool {
  span.piece.content is not :space | :period and span.text != ""
}

// Removes the spaces that a dropped phrase leaves behind, and the second period in "Acme Inc..".
// A space that's left beside a schedule or a signature block becomes a line break.
pub fn tidy(spans: [Span]) -> List<Span> {
  claim result.filter(span => says_something(span)) == spans.filter(span => says_something(span))
  claim if every span in spans { has_own_text(span) } {
    text_of(result) == wording.sentence(parts_of(spans))
  }

  var tidied = List<Span>(), is_after_lines = false
  for at, span in spans {
    invariant if every each in spans { has_own_text(each) } {
      is_tidied(tidied, parts_of(spans[..at]))
        and is_after_lines == wording.follows_own_lines(parts_of(spans[..at]))
    }

    prove parts_of(spans[..at + 1])[..at] == parts_of(spans[..at])
    if span.text == "" { continue }
    if span.piece.content is :space or is_closing(span) { drop_last_space(edit tidied) }
    if span.piece.content is not :space {
      if is_after_lines or takes_own_lines(span) { break_at_last_space(edit tidied) }
      is_after_lines = takes_own_lines(span)
    }

    is_redundant = match span.piece.content {
      :space => tidied.last()?.piece.is_opening else true
      :period => tidied.last()?.text is some(before) and before.ends_with(".")
      else => false
    }

    if not is_redundant { tidied.push(span) }
  }

  drop_last_space(edit tidied)
  tidied
}

fn is_closing(span: Span) -> Bool {
  span.piece.is_closing
    or span.piece.content is :period
    or span.piece.content is :words(words) and words.get(0) is some(',' | ';' | ':' | ')')
}

fn takes_own_lines(span: Span) -> Bool {
  span.piece.content is :calculation(:schedule(_)) | :blank(Blank { form: :signatures, .. })
}

fn break_at_last_space(edit spans: List<Span>) {
  claim spans.filter(span => says_something(span))
    == (old spans).filter(span => says_something(span))
  claim if (old spans).last()?.piece.content is some(:space) {
    text_of(spans) == text_of((old spans)[..spans.size - 1]) + "\n"
  }

  if spans.last()?.piece.content is some(:space) { spans[spans.size - 1].text = "\n" }
}

fn drop_last_space(edit spans: List<Span>) {
  claim spans.filter(span => says_something(span))
    == (old spans).filter(span => says_something(span))

  if spans.last()?.piece.content is some(:space) { _ = spans.pop() }
}
