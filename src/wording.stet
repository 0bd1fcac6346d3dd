// What an agreement has to say, in terms of its template and the answers. Only claims use this.
import ./answers { Answers }
import ./draft { is_chosen }
import ./markup { Content, Piece }
import ./numbering { Number, printed }
import ./template { Block }
import ./worksheet { Outcome }

// `numbers` has each block's clause number, and `outcomes` each formula's result.
// Paragraphs that come to nothing are left out.
pub spec fn agreement(
  blocks: [Block],
  numbers: [Number],
  outcomes: [Outcome],
  given: Answers,
) -> [u8] {
  lines(blocks, numbers, outcomes, given).join("\n\n") + "\n"
}

pub spec fn lines(
  blocks: [Block],
  numbers: [Number],
  outcomes: [Outcome],
  given: Answers,
) -> List<List<u8>> {
  block = blocks.last() else return []
  earlier = blocks[..blocks.size - 1]
  text = line(block, numbers.get(earlier.size) else [], numbers, outcomes, given)
  lines(earlier, numbers, outcomes, given)
    + if is_chosen(block.conditions, given) and not text.is_empty() { [text] } else { [] }
}

pub spec fn line(
  block: Block,
  number: [Int],
  numbers: [Number],
  outcomes: [Outcome],
  given: Answers,
) -> [u8] {
  (
    heading_number(number) + sentence(chosen_parts(block.pieces, numbers, outcomes, given))
  ).trim_end_chars(ascii_spaces)
}

pub const ascii_spaces = ascii_set_where(byte => byte.is_space())

pub spec fn heading_number(number: [Int]) -> [u8] {
  match number.size {
    0 => ""
    1 => printed(number) + ". "
    else => printed(number) + " "
  }
}

// A piece, and the text that stands for it.
pub spec data Part { piece: Piece, text: List<u8> }

pub spec fn chosen_parts(
  pieces: [Piece],
  numbers: [Number],
  outcomes: [Outcome],
  given: Answers,
) -> List<Part> {
  piece = pieces.last() else return []
  part = Part { piece, text: text_for(piece.content, numbers, outcomes, given) }
  chosen_parts(pieces[..pieces.size - 1], numbers, outcomes, given)
    + if is_chosen(piece.conditions, given) { [part] } else { [] }
}

pub spec fn text_for(
  content: Content,
  numbers: [Number],
  outcomes: [Outcome],
  given: Answers,
) -> [u8] {
  match content {
    :words(words) => words
    :space => " "
    :period => "."
    :blank(blank) => blank.fill(given) else ""
    :calculation(calculation) => calculation.fill(outcomes, given) else ""
    :reference(target) => printed(numbers.get(target) else [])
  }
}

// The parts' texts in order. Any spaces between two of them become one, or none after opening
// punctuation or before closing punctuation, and a period isn't doubled. Beside a schedule or a
// signature block, that one space is a line break.
pub spec fn sentence(parts: [Part]) -> [u8] {
  part = parts.last() else return ""
  earlier = parts[..parts.size - 1]
  sentence(earlier)
    + if is_left_out(part, earlier) {
      ""
    } else if is_space_due(earlier) and not is_closing(part.piece) {
      (if has_own_lines(part.piece) or follows_own_lines(earlier) { "\n" } else { " " }) + part.text
    } else {
      part.text
    }
}

pub spec fn has_own_lines(piece: Piece) -> Bool {
  match piece.content {
    :calculation(calculation) => calculation is :schedule(_)
    :blank(blank) => blank.form is :signatures
    else => false
  }
}

// Whether there has been nothing but spaces since a schedule or a signature block.
pub spec fn follows_own_lines(parts: [Part]) -> Bool {
  part = parts.last() else return false
  if is_silent(part) {
    follows_own_lines(parts[..parts.size - 1])
  } else {
    has_own_lines(part.piece)
  }
}

pub spec fn is_left_out(part: Part, earlier: [Part]) -> Bool {
  is_silent(part) or (part.piece.content is :period and last_said(earlier).ends_with("."))
}

pub spec fn is_silent(part: Part) -> Bool { part.piece.content is :space or part.text.is_empty() }

pub spec fn last_said(parts: [Part]) -> [u8] {
  part = parts.last() else return ""
  if is_silent(part) { last_said(parts[..parts.size - 1]) } else { part.text }
}

// Whether something has been said, and it didn't end with opening punctuation.
pub spec fn takes_space(parts: [Part]) -> Bool {
  part = parts.last() else return false
  earlier = parts[..parts.size - 1]
  if is_left_out(part, earlier) { takes_space(earlier) } else { not part.piece.is_opening }
}

// Whether what was last said takes a space, and there has been one since.
pub spec fn is_space_due(parts: [Part]) -> Bool {
  part = parts.last() else return false
  earlier = parts[..parts.size - 1]
  if part.text.is_empty() { return is_space_due(earlier) }
  part.piece.content is :space and takes_space(earlier)
}

pub spec fn is_closing(piece: Piece) -> Bool {
  piece.is_closing
    or piece.content is :period
    or (piece.content is :words(words) and words.get(0) is some(',' | ';' | ':' | ')'))
}
