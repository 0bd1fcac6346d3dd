// Reads a whole template. README.md describes the format.
import unicode
import ./formulas { Formula, RawFormula }
import ./markup { Names, Piece }
import ./mistakes { Error, Mistake }
import ./operands { Scope }
import ./questions { Condition, Question }
import ./spacing

pub type Template {
  pub readonly questions: Map<Text, Question>,
  pub readonly formulas: List<Formula>,
  pub readonly blocks: List<Block>,
}
  // Every blank and condition suits a question that can be asked, and every reference is to a
  // numbered heading.
  claim every block in @blocks { is_declared(block, @questions) }
  claim every block in @blocks {
    every piece in block.pieces {
      if piece.content is :reference(target) {
        target < @blocks.size and @blocks[target].role is :clause(_)
      }
    }
  }
  // The same goes for what's worked out, and none of it is faulty before it has an answer.
  claim formulas.are_declared(@formulas, @questions) and formulas.are_in_order(@formulas)
  claim formulas.start_without_faults(@formulas)
  claim every block in @blocks {
    every piece in block.pieces {
      if piece.content is :calculation(calculation) {
        calculation.is_declared(@questions, @formulas)
      }
    }
  }
  // A paragraph is under a heading's conditions, and a subclause is under its clause's.
  claim is_nested(@blocks)

pub spec fn is_nested(blocks: [Block]) -> Bool {
  every at, block in blocks { fits_under(blocks[..at], block) }
}

pub spec fn fits_under(above: [Block], block: Block) -> Bool {
  match block.role {
    :paragraph => block.conditions
      == if above.last() is some(previous) { previous.conditions } else { [] }
    :clause(depth) if depth > 1 => open_heading(above, depth - 1) is some(parent)
      and parent.role is :clause(outer)
      and outer == depth - 1
      and parent.conditions.is_prefix_of(block.conditions)
    else => true
  }
}

// The last heading that's at this depth or an outer one.
pub spec fn open_heading(blocks: [Block], depth: Int) -> Block? {
  last = blocks.last() else return none
  if last.role is :title or (last.role is :clause(own) and own <= depth) { return last }
  open_heading(blocks[..blocks.size - 1], depth)
}

spec fn is_open(blocks: [Block], enclosing: [Condition?], level: Int) -> Bool {
  0 <= level <= enclosing.size
    and open_heading(blocks, level) is some(heading)
    and heading.role is :clause(own)
    and own == level
    and heading.conditions == enclosing[..level].filter_map(each => each)
}

pub spec fn is_declared(block: Block, declared: Map<Text, Question>) -> Bool {
  (every condition in block.conditions { questions.is_decidable(condition, declared) })
    and every piece in block.pieces { markup.is_declared(piece, declared) }
}

// A heading or a paragraph. `conditions` are those of every heading that it's under, the outermost
// first, and then its own. So dropping a clause drops all that's inside it.
pub data Block { role: Role, conditions: List<Condition>, pieces: List<Piece> }

pub type Role = title | clause(depth: Depth) | paragraph
pub type Depth = Size where it >= 1

// A block whose marks haven't been read yet, since they may name what's declared further down.
data RawBlock { line: Int, role: Role, text: Text, label: Text? = none, condition: Text? = none }

// What the lines that start with "?" declare, by name.
data Declarations {
  questions: Map<Text, Question> = Map(),
  formulas: Map<Text, RawFormula> = Map(),
}

// What the last line was, not counting notes. A worked-out line counts as a question.
type Above = question | text | other

pub fn parse(text: Str) -> Template {
  (raw_blocks, declarations) = split(spacing.with_plain_line_ends(text))
  declared = declarations.questions
  var scope = Scope { questions: declared }
  in_order = formulas.parse_all(declarations.formulas, edit scope)
  if raw_blocks.is_empty() { fail Error { line: 1, message: "the template has no text" } }
  names = Names { scope, clauses: labels(raw_blocks) }

  // `enclosing` has the conditions of each heading that's open, and `depth` counts the clauses.
  var blocks = List<Block>(), enclosing = List<Condition?>(), depth: Size = 0
  for at, raw in raw_blocks {
    invariant blocks.size == at
      and every before, block in blocks { block.role == raw_blocks[before].role }
    invariant every block in blocks { is_declared(block, declared) }
    invariant every block in blocks {
      every piece in block.pieces { markup.is_named(piece.content, names) }
    }

    invariant every each in enclosing {
      if each is some(condition) { questions.is_decidable(condition, declared) }
    }

    invariant is_nested(blocks)
    invariant depth <= enclosing.size
      and every level in 1..depth + 1 { is_open(blocks, enclosing, level) }
    invariant enclosing.filter_map(each => each)
      == if blocks.last() is some(previous) { previous.conditions } else { [] }

    if raw.role is :clause(inner) and inner > depth + 1 {
      fail Error { line: raw.line, message: "this subclause has no clause just above its level" }
    }

    if raw.role is not :paragraph {
      depth = if raw.role is :clause(inner) { inner } else { 0 }
      enclosing.truncate(if depth == 0 { 0 } else { depth - 1 })
      enclosing.push(condition_of(raw, declared))
    }

    pieces = markup.parse(raw.text.trim_end(), names) catch e {
      fail Error { line: raw.line + e.line - 1, message: e.message }
    }

    blocks.push(Block { role: raw.role, conditions: enclosing.filter_map(each => each), pieces })
  }

  Template { questions: declared, formulas: in_order, blocks }
}

fn split(text: Str) -> (List<RawBlock>, Declarations) {
  claim if succeeds {
    questions.is_keyed_by_name(result.1.questions) and every raw in result.0 {
      if raw.role is :paragraph { raw.label is none }
    }
  }

  var raw_blocks = List<RawBlock>(), declared = Declarations {}, above: Above = :other
  for index, untrimmed in text.lines() {
    // What can be seen decides the kind of line, but prose keeps a space such as a no-break one.
    (line, prose) = (index + 1, untrimmed.trim())
    content = unicode.trim_where(untrimmed, char => spacing.is_gap(char))
    if content.starts_with("//") {
      // It leaves its line break, so that a mistake after it gets the right line number.
      if above is :text { raw_blocks[raw_blocks.size - 1].text.add("\n") }
      continue
    }

    if content.strip_prefix("?") is some(declaration) {
      declared.add(line, declaration) catch e { fail Error { line, message: e.message } }
      above = :question
    } else if content.is_empty() {
      above = :other
    } else if content[0] is '#' | '=' {
      raw_blocks.push(parse_heading(line, content))
      above = :other
    } else if above is :question {
      fail Error {
        line,
        message: "text can't directly follow a question or a worked-out line, so keep the question on one line, or leave a blank line after it",
      }
    } else if above is :text {
      raw_blocks[raw_blocks.size - 1].text.add("\n{prose}")
    } else {
      raw_blocks.push(RawBlock { line, role: :paragraph, text: prose })
      above = :text
    }
  }

  (raw_blocks, declared)
}

fn Declarations.add(edit self, line: Int, declaration: Str) {
  if declaration.words().list() is [name, "=", ..] {
    questions.check_name(name)
    if @questions.has(name) or @formulas.has(name) { fail reused(name) }
    text = declaration.cut('=').1 else panic("it has an =")
    @formulas[name] = RawFormula { line, text }
    return
  }

  question = questions.parse(declaration)
  if @questions.has(question.name) { fail Mistake { message: "'{question.name}' is asked twice" } }
  if @formulas.has(question.name) { fail reused(question.name) }
  @questions[question.name] = question
}

fn reused(name: Str) -> Mistake { Mistake { message: "the name '{name}' is used twice" } }

// Reads a line such as "## Deposit {#deposit} [if deposit]".
fn parse_heading(line: Int, content: Str) -> RawBlock {
  depth = content.skip(0, "#")
  role: Role = if depth == 0 { :title } else { :clause(depth) }
  (marker, rest) = (content[..max(depth, 1)], content[max(depth, 1)..])
  if rest.get(0) is some(next) and not next.is_space() {
    fail Error {
      line,
      message: "put a space after {marker}, or \\ before it if this isn't a heading",
    }
  }

  (labeled, condition) = cut_ending(rest, "[if ", "]")
  (text, label) = cut_ending(labeled, `{#`, `}`)
  RawBlock { line, role, text, label, condition }
}

// Splits off a mark at the end of a heading. One with a colon is an optional phrase, and stays.
fn cut_ending(heading: Str, open: Str, close: Str) -> (Text, Text?) {
  whole = heading.trim()
  if whole.strip_suffix(close) is some(unclosed)
      and unclosed.find_last(open[0]) is some(at)
      and unclosed[at..].strip_prefix(open) is some(inside)
      and not ends_with_escape(unclosed[..at])
      and not inside.has(':')
      and not inside.contains(close) {
    return (unclosed[..at].trim(), inside)
  }

  (whole, none)
}

// Backslashes go in pairs, so only an odd one applies to what comes next.
fn ends_with_escape(text: Str) -> Bool {
  unicode.split_suffix_where(text, char => char == '\\').1.size % 2 == 1
}

fn labels(raw_blocks: [RawBlock]) -> Map<Text, Size> {
  claim if succeeds {
    every _, position in result {
      position < raw_blocks.size
        and raw_blocks[position].label is not none
        and raw_blocks[position].role is not :title
    }
  }

  var positions = Map<Text, Size>()
  for position, raw in raw_blocks {
    label = raw.label else continue
    line = raw.line
    if raw.role is :title {
      fail Error { line, message: "a title has no number to refer to" }
    }

    if not questions.is_name(label) {
      fail Error { line, message: "a label has only letters, digits, - and _" }
    }

    if positions.has(label) {
      fail Error {
        line,
        message: "two clauses are labeled '{label}' (a heading that ends with a reference needs a label of its own after it, as in \{#{label}} \{#new-label})",
      }
    }

    positions[label] = position
  }

  positions
}

fn condition_of(raw: RawBlock, declared: Map<Text, Question>) -> Condition? {
  questions.parse_condition(try raw.condition, declared) catch e {
    fail Error { line: raw.line, message: e.message }
  }
}
