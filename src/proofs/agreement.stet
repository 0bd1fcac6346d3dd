// Ties the draft's spans to the pieces that wording.stet speaks of.
part of agreement

spec fn prefix_for(label: [u8]) -> [u8] {
  if label.is_empty() { "" } else if label.has('.') { label + " " } else { label + ". " }
}

proof fn prefix_shows_number(number: [Int]) {
  claim prefix_for(printed(number)) == wording.heading_number(number)
}

spec fn has_own_text(span: Span) -> Bool {
  match span.piece.content {
    :space => span.text == " "
    :period => span.text == "."
    else => span.text is not none
  }
}

spec fn parts_of(spans: [Span]) -> List<Part> {
  spans.map(span => Part { piece: span.piece, text: span.text else "" })
}

spec fn text_of(spans: [Span]) -> [u8] { spans.map(span => span.text else "").join("") }

// How far `tidy` has got, once it has read these parts.
spec fn is_tidied(tidied: [Span], parts: [Part]) -> Bool {
  if wording.is_space_due(parts) {
    tidied.last() is some(last)
      and last.piece.content is :space
      and last.text == " "
      and tidied.size > 1
      and wording.takes_space(parts)
      and is_said(tidied[..tidied.size - 1], parts)
  } else {
    is_said(tidied, parts)
  }
}

spec fn is_said(said: [Span], parts: [Part]) -> Bool {
  text_of(said) == wording.sentence(parts)
    and said.is_empty() == wording.last_said(parts).is_empty()
    and wording.takes_space(parts) == (said.last() is some(final) and not final.piece.is_opening)
    and if said.last() is some(last) {
      last.piece.content is not :space
        and last.text is some(text)
        and text.ends_with(".") == wording.last_said(parts).ends_with(".")
    }
}

proof fn kept_spans_are_chosen(
  spans: [Span],
  pieces: [Piece],
  numbers: [Number],
  outcomes: [Outcome],
  given: Answers,
) {
  decreases spans.size
  require spans.size == pieces.size,
    every at, span in spans {
      draft.is_span_for(span, pieces[at], numbers, outcomes, given)
    }

  claim parts_of(spans.filter(span => span.presence is :kept))
    == wording.chosen_parts(pieces, numbers, outcomes, given)

  if not spans.is_empty() {
    last = spans.size - 1
    kept_spans_are_chosen(spans[..last], pieces[..last], numbers, outcomes, given)
  }
}

proof fn heading_is_a_line(
  blocks: [Block],
  numbers: [Number],
  outcomes: [Outcome],
  given: Answers,
  at: Int,
) {
  decreases blocks.size
  require 0 <= at < blocks.size <= numbers.size
  require is_chosen(blocks[at].conditions, given), not numbers[at].is_empty()
  claim has_heading(wording.lines(blocks, numbers, outcomes, given), numbers[at])

  last = blocks.size - 1
  if at < last {
    heading_is_a_line(blocks[..last], numbers, outcomes, given, at)
  } else {
    number_survives_trimming(
      numbers[at],
      wording.sentence(wording.chosen_parts(blocks[at].pieces, numbers, outcomes, given)),
    )
  }
}

proof fn number_survives_trimming(number: [Int], words: [u8]) {
  require not number.is_empty()
  claim not printed(number).is_empty()
  claim (wording.heading_number(number) + words).trim_end_chars(wording.ascii_spaces)
    .starts_with(printed(number))

  prove printed(number).last() is some('0'..='9')
}
