// The form as it's being filled in. This module knows nothing about the screen or about files.
import ./answers { Answers }
import ./draft { Draft }
import ./form { Field }
import ./grammar { Party, Pronoun }
import ./template { Template }

// The large parts are Frozen, since the screen copies its state for every key.
pub type Interview {
  pub readonly source: Frozen<Template>,
  pub readonly given: Answers,
  pub readonly drafted: Frozen<Draft>,
  pub readonly fields: Frozen<List<Field>>,
  pub readonly position: Size = 0,
  // The characters that have just been typed on a choice, and are being read together.
  spelling: Text = "",
}

// Starts at the first field that needs attention.
pub fn Interview.new(take source: Template, take given: Answers) -> Interview {
  drafted = Draft(source, given)
  fields = form.fields(source, given, drafted)
  Interview {
    position: fields.find_where(field => not field.is_settled()) else 0,
    source: Frozen.of(source),
    given,
    drafted: Frozen.of(drafted),
    fields: Frozen.of(fields),
  }
}

// Returns none only if the template asks nothing.
pub fn Interview.current(self) -> Field? { @fields.get(@position) }

pub fn Interview.open_count(self) -> Size { @fields.count(field => not field.is_settled()) }

// Replaces the current field's value.
pub fn Interview.answer(edit self, value: Str) {
  field = @current() else return
  name = field.question.name
  match field.part {
    :answer => @given.typed[name] = value
    :name(row) => {
      edit rows = @given.parties.get_or_insert(name, [])
      if row == rows.size { rows.push(Party { name: "" }) }

      // Whoever is named after a name has been erased mustn't inherit its pronoun.
      rows[row] = Party {
        name: value,
        pronoun: if form.is_unfilled(value) { none } else { rows[row].pronoun },
      }
    }
    :pronoun => for edit party in @given.parties.get_or_insert(name, []) {
      if not form.is_unfilled(party.name) { party.pronoun = Pronoun.from_name(value) }
    }
  }

  @refresh()
}

// Picks the next option that `accepts` likes, going round from the current one.
pub fn Interview.choose(edit self, is_backward: Bool = false, accepts: fn(Str) -> Bool) {
  field = @current() else return
  options = if is_backward { field.options().reversed() } else { field.options() }
  start = if options.find(field.value(@given)) is some(at) { at + 1 } else { 0 }
  in_turn = options[start..] + options[..start]
  if in_turn.first_where(option => accepts(option)) is some(option) { @answer(option) }
}

// Takes a character that's typed on a choice. If it doesn't continue the spelling, it starts
// afresh.
pub fn Interview.spell(edit self, char: Char) {
  field = @current() else return
  options = field.options()
  longer = "{@spelling}{char}"
  is_continued = not @spelling.is_empty() and options.any(option => is_start(longer, option))
  typed = if is_continued { longer } else { "{char}" }
  @spelling = typed

  // Two options may differ only in their capitals, so an exact match comes first.
  whole = options.find(typed) else options.find_where(option => option.equals_no_case_ascii(typed))
  if whole is some(at) { return @answer(options[at]) }

  // A first letter goes round the options, but a later one keeps a pick that still fits.
  if is_continued and is_start(typed, field.value(@given)) { return }
  @choose(option => is_start(typed, option))
}

pub fn Interview.end_spelling(edit self) { @spelling = "" }

fn is_start(typed: Str, option: Str) -> Bool {
  option.lower_ascii().starts_with(typed.lower_ascii())
}

// Leaving a name empty removes that party.
pub fn Interview.move_to(edit self, target: Size) {
  if target == @position or target >= @fields.size { return }
  (left, count) = (@position, @fields.size)
  @position = target
  @end_spelling()

  field = @fields[left]
  if field.part is :name(row)
      and form.is_unfilled(field.value(@given))
      and edit @given.parties.get(field.question.name) is some(rows)
      and row < rows.size {
    _ = rows.remove(row)
    @refresh()
    if target > left { @position = target - (count - @fields.size) }
  }
}

// Goes to the next field that needs attention, going round from the current one.
pub fn Interview.move_to_open(edit self) {
  for step in 1..@fields.size {
    at = (@position + step) % @fields.size
    if not @fields[at].is_settled() { return @move_to(at) }
  }
}

fn Interview.refresh(edit self) {
  @drafted = Frozen.of(Draft(@source, @given))
  @fields = Frozen.of(form.fields(@source, @given, @drafted))
}
