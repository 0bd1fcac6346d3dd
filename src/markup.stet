// Reads the text of one paragraph or heading into pieces.
import scan { Scanner }
import ./amounts { Currency }
import ./blanks { Blank }
import ./by_hand { Passage }
import ./calculations { Calculation }
import ./mistakes { Mistake }
import ./operands { Scope }
import ./percents
import ./phrases { Phrases }
import ./questions { Condition, Question }
import ./spacing
import ./tags

pub type Content =
  | words(Text)
  // A space or a period beside a mark. It's left out if the finished sentence has no use for it.
  | space
  | period
  | blank(Blank)
  | calculation(Calculation)
  | reference(target: Size)

// `conditions` are those of the optional phrases around the piece, the outermost first.
pub data Piece {
  content: Content,
  conditions: List<Condition> = [],
  // Whether it starts with a sign that takes no space before it, even if a phrase is dropped.
  is_closing: Bool = false,
  // Whether it ends with one that takes no space after it.
  is_opening: Bool = false,
}

// What a paragraph can name. `clauses` gives the position of each labeled clause's heading.
pub data Names { scope: Scope, clauses: Map<Text, Size> }

const marks = ascii_set(`{}[]\`)

pub spec fn is_declared(piece: Piece, declared: Map<Text, Question>) -> Bool {
  (every condition in piece.conditions { questions.is_decidable(condition, declared) })
    and if piece.content is :blank(blank) { questions.is_askable(blank, declared) }
}

pub spec fn is_named(content: Content, names: Names) -> Bool {
  match content {
    :reference(target) => any _, position in names.clauses { position == target }
    :calculation(calculation) => calculation.is_in_scope(names.scope)
    else => true
  }
}

pub fn parse(text: Str, names: Names) -> List<Piece> {
  proved require questions.is_keyed_by_name(names.scope.questions)
  claim if succeeds {
    every piece in result {
      is_declared(piece, names.scope.questions) and is_named(piece.content, names)
    }
  }

  var input = scan.new(text), pieces = List<Piece>(), around = Phrases(:paragraph)
  var passages = List<Passage>()
  while not input.is_at_end() {
    start = input.offset()
    contents = read_next(edit input, edit around, names) catch mistake {
      fail input.error_at(start, mistake.message)
    }

    end = input.offset()
    for at, content in contents {
      pieces.push(Piece {
        content,
        conditions: around.open,
        is_closing: at == 0 and spacing.closes_after_mark(text[..start], text[start..]),
        is_opening: at == contents.size - 1 and spacing.opens_before_mark(text[..end], text[end..]),
      })
    }

    typed = Passage { offset: start, text: input.text_since(start), conditions: copy around.open }
    passages += passages_in(typed, contents)
  }

  by_hand.check(passages) catch e { fail input.error_at(e.offset, e.message) }
  around.check_closed() catch mistake { fail input.error(mistake.message) }
  pieces
}

// Takes a run of prose or one mark, and what it was read as.
fn passages_in(typed: Passage, contents: [Content]) -> List<Passage> {
  text = typed.text
  if not marks.has(text[0]) { return [typed] }
  if contents.is_empty() { return [] }

  // A singular or a plural goes into the agreement as it is, so it's checked like other text.
  if contents is [:blank(blank)] and (text.find(':'), text.find('|')) is (some(colon), some(bar)) {
    bounds = [colon, bar, text.size - 1]
    return List.filled_by(2, at => {
      chosen = Condition { subject: blank, option: blank.fixed_wordings()[at], is_negated: false }
      wording = text[bounds[at] + 1..bounds[at + 1]].trim_start()
      Passage {
        offset: typed.offset + bounds[at + 1] - wording.size,
        text: wording.trim_end(),
        conditions: typed.conditions + [chosen],
      }
    })
  }

  // What any other mark stands for isn't checked, but it does keep its neighbors apart.
  [Passage { ..typed, text: "…" }]
}

fn read_next(edit input: Scanner, edit around: Phrases, names: Names) -> List<Content> {
  proved require questions.is_keyed_by_name(names.scope.questions)
  proved require around.are_decidable(names.scope.questions)
  claim around.are_decidable(names.scope.questions)
  claim if succeeds {
    every content in result {
      is_named(content, names)
        and if content is :blank(blank) { questions.is_askable(blank, names.scope.questions) }
    }
  }

  if input.eat(`{`) {
    inside: Text = input.eat_until('}')
    if not input.eat(`}`) { fail Mistake { message: `a } is missing` } }
    return [parse_tag(inside.trim(), names)]
  }

  if input.eat(`}`) {
    fail Mistake { message: `this } closes nothing (for the sign, write \})` }
  }

  if input.eat(`\`) { return [:words(read_escaped(edit input))] }
  if around.eat_bracket(edit input, names.scope.questions) { return [] }

  prose = input.eat_until_one_of(marks)
  parse_prose(prose, input.peek())
}

// One backslash covers a whole line of underscores.
fn read_escaped(edit input: Scanner) -> Text {
  if input.peek() == '_' { return input.eat_while("_") }
  match input.next() {
    some(char) if not char.is_space() => "{char}"
    else => fail Mistake { message: `nothing follows this \ (for the sign, write \\)` }
  }
}

fn parse_tag(text: Str, names: Names) -> Content {
  // A mark only becomes fixed words if it can't mean a name.
  claim if succeeds and result is :words(_) {
    every name: Text {
      if text.word_list() == [name, "in", "words"] { not names.scope.has(name) }
    }
  }

  if text.strip_prefix("#") is some(label) {
    target = names.clauses.get(label)
      else fail Mistake { message: "no clause is labeled '{label}'" }
    return :reference(target)
  }

  if text.find_in(marks) is not none { fail Mistake { message: "a blank can't hold another mark" } }
  tag = tags.split(text)
  if tag.modifier is :in_words
      and tag.wordings is none
      and fixed_amount(tag.subject(), names.scope) is some(words) {
    return :words(words)
  }

  if calculations.parse(tag, names.scope) is some(calculation) { return :calculation(calculation) }
  :blank(questions.parse_blank(tag, names.scope.questions))
}

// Writes out an amount that the template itself gives, such as "30", "$50" or "10%".
fn fixed_amount(figures: Str, scope: Scope) -> Text? {
  claim if succeeds and result is some(text) {
    (amounts.value_of_figures(figures) is some(number) and amounts.states_number(text, number))
      or (percents.read(figures) is some(percent) and text == percents.in_words(percent))
      or any currency in Currency.all {
        figures.starts_with(currency.symbol)
          and amounts.coins_in_figures(figures, currency) is some(total)
          and amounts.states_money(text, currency, total)
      }
  }

  match try scope.written_out(figures) {
    :money(money) => money.in_words()
    :number(number) => amounts.number_in_words(number)
    :percent(percent) => percents.in_words(percent)
  }
}

fn parse_prose(prose: Str, next_mark: Char?) -> List<Content> {
  var contents = List<Content>(), rest = prose
  if prose.strip_prefix(".") is some(after)
      and not spacing.continues_point(after.decode_char(0)?.0 else next_mark) {
    contents.push(:period)
    rest = after
  }

  if rest.trim_start().size < rest.size { contents.push(:space) }
  if rest.is_blank() { return contents }

  contents.push(:words(rest.words().list().join(" ")))
  if rest.trim_end().size < rest.size { contents.push(:space) }
  contents
}
