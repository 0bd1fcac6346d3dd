// The form as it's being filled in. This module knows nothing about the screen or about files.
import unicode
import ./agreement
import ./answers { Answers, is_named, is_unfilled }
import ./draft { Draft }
import ./form { Field }
import ./grammar { Party, Pronoun }
import ./spelling { Key, Typing }
import ./template { Template }

// The large parts are Frozen, since the screen copies its state for every key.
pub type Interview {
  pub readonly source: Frozen<Template>,
  pub readonly given: Answers,
  pub readonly drafted: Frozen<Draft>,
  pub readonly fields: Frozen<List<Field>>,
  pub readonly position: Size = 0,
  // What has been typed on each question's choice or pronoun. `spell` adds to it. It lasts until
  // `end_spelling`, or until `answer` if it starts no option.
  typings: Map<Text, Typing> = Map(),
}
  // The text and the fields on the screen are never out of date.
  claim @drafted == Draft(@source, @given)
  claim draft.is_draft_of(@drafted.paragraphs, @source, @given)
    and @fields == form.fields(@source, @given, @drafted)
  claim @fields.all(field => field.is_settled()) == agreement.is_ready(@source, @given)

  // Nothing changes the template, or the answer to any question but the one under the cursor. So
  // dropping a clause keeps its answers.
  claim every method {
    identical(@source, old @source) and every name: Text {
      (old self).is_at(name) or has_same_answer(name, @given, old @given)
    }
  }

  // A pronoun belongs to the name that it was picked for. Only picking it gives it to another.
  claim every method {
    every name: Text {
      (old self).is_on(name, :pronoun) or every party in @given.rows_for(name) {
        party.pronoun is none or any before in (old @given).rows_for(name) {
          before.pronoun == party.pronoun and is_same_name(before.name, party.name)
        }
      }
    }
  }

  // A party is left as it is, unless the cursor is on its name or on the pronoun.
  claim every method {
    every name: Text {
      (old self).is_on(name, :pronoun) or every row, party in (old @given).rows_for(name) {
        if is_named(party) {
          (old self).is_on(name, :name(row)) or @given.rows_for(name).has(party)
        }
      }
    }
  }

spec fn Interview.is_at(self, name: Text) -> Bool {
  @fields.get(@position) is some(field) and field.question.name == name
}

spec fn Interview.is_on(self, name: Text, part: form.Part) -> Bool {
  @is_at(name) and @fields[@position].part == part
}

spec fn is_same_name(one: Str, other: Str) -> Bool { unicode.trim(one) == unicode.trim(other) }

spec fn has_same_answer(name: Text, one: Answers, other: Answers) -> Bool {
  one.typed.get(name) == other.typed.get(name) and one.parties.get(name) == other.parties.get(name)
}

// Starts at the first field that needs attention.
pub fn Interview.new(take source: Template, take given: Answers) -> Interview {
  claim identical(result.source.value, source) and identical(result.given, given)

  (drafted, fields) = derive(source, given)
  Interview {
    position: fields.find_where(field => not field.is_settled()) else 0,
    source: Frozen.of(source),
    given,
    drafted,
    fields,
  }
}

// Returns none only if the template asks nothing.
pub fn Interview.current(self) -> Field? { @fields.get(@position) }

pub fn Interview.open_count(self) -> Size {
  // The screen says that the agreement is complete exactly when it can be written.
  claim (result == 0) == agreement.is_ready(@source, @given)

  @fields.count(field => not field.is_settled())
}

// Replaces the current field's value, and forgets what was typed on its question's choice.
pub fn Interview.answer(edit self, value: Str) {
  // It's kept just as it was typed.
  claim if (old self).current() is some(edited) and edited.part is not :pronoun {
    edited.value(@given) == value
  }

  // A party keeps its pronoun exactly when its name stays the same.
  claim if (old self).current() is some(edited) and edited.part is :name(at) {
    spec before = (old @given).rows_for(edited.question.name).get(at)
    @given.rows_for(edited.question.name)[at].pronoun
      == if before is some(party) and is_same_name(party.name, value) {
        party.pronoun
      } else {
        none
      }
  }

  field = @current() else return
  @typings.swap_remove(field.question.name)
  @set_value(value)
}

fn Interview.set_value(edit self, value: Str) {
  field = @current() else return
  name = field.question.name
  match field.part {
    :answer => @given.typed[name] = value
    :name(row) => {
      edit rows = @given.parties.get_or_insert(name, [])
      if row == rows.size { rows.push(Party { name: "" }) }

      // A new party can't be told from a mended typo, so any change forgets the pronoun.
      is_changed = unicode.trim(value) != unicode.trim(rows[row].name)
      rows[row] = Party { name: value, pronoun: if is_changed { none } else { rows[row].pronoun } }
    }
    :pronoun => for edit party in @given.parties.get_or_insert(name, []) {
      if not is_unfilled(party.name) { party.pronoun = Pronoun.from_name(value) }
    }
  }

  (@drafted, @fields) = derive(@source, @given)
}

// Picks the next option, going round from the current one. That ends any spelling.
pub fn Interview.choose(edit self, is_backward: Bool = false) {
  field = @current() else return
  options = if is_backward { field.options().reversed() } else { field.options() }
  if spelling.next_option(options, field.value(@given)) is some(option) { @answer(option) }
}

// Adds a character to the spelling on the current choice, or takes one back.
pub fn Interview.spell(edit self, key: Key) {
  field = @current() else return
  edit typing = @typings.get_or_insert(field.question.name, Typing())
  if typing.press(key, field.value(@given), field.options()) is some(pick) { @set_value(pick) }
}

pub fn Interview.is_spelling(self) -> Bool {
  @current() is some(field) and @typings.get(field.question.name)?.is_under_way() == true
}

pub fn Interview.end_spelling(edit self) {
  field = @current() else return
  edit typing = @typings.get(field.question.name) else return
  typing.end()

  // Only a slip is worth keeping, since the screen copies its state for every key.
  if typing.unmatched() is none { @typings.swap_remove(field.question.name) }
}

// Returns what was last typed on the field, if it's a choice and that starts no option.
pub fn Interview.unmatched(self, field: Field) -> Text? {
  if field.is_choice() { (try @typings.get(field.question.name)).unmatched() } else { none }
}

// Leaving a name empty removes that party.
pub fn Interview.move_to(edit self, target: Size) {
  claim identical(@given.typed, old @given.typed)
  claim every name: Text {
    @given.rows_for(name).filter(row => is_named(row))
      == (old @given).rows_for(name).filter(row => is_named(row))
  }

  if target == @position or target >= @fields.size { return }
  @end_spelling()
  (left, count) = (@position, @fields.size)
  @position = target

  field = @fields[left]
  if field.part is :name(row)
      and is_unfilled(field.value(@given))
      and edit @given.parties.get(field.question.name) is some(rows)
      and row < rows.size {
    _ = rows.remove(row)
    (@drafted, @fields) = derive(@source, @given)
    if target > left { @position = target - (count - @fields.size) }
  }
}

// Goes to the next field that needs attention, going round from the current one.
pub fn Interview.move_to_open(edit self) {
  for step in 1..@fields.size {
    at = (@position + step) % @fields.size
    if not @fields[at].is_settled() { return @move_to(at) }
  }
}

fn derive(source: Template, given: Answers) -> (Frozen<Draft>, Frozen<List<Field>>) {
  drafted = Draft(source, given)
  fields = form.fields(source, given, drafted)
  (Frozen.of(drafted), Frozen.of(fields))
}
