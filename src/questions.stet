// A template's questions, and the blanks and conditions that each kind of question allows.
import ./amounts { Currency }
import ./answers { Answers }
import ./blanks { Blank, Form, Inflection }
import ./dates
import ./grammar { Capitals, Case }
import ./mistakes { Mistake }
import ./percents
import ./tags { Modifier, Tag }

pub type Kind =
  | text
  | number
  | date
  | money(Currency)
  | percent
  | choice(options: List<Text>)
  | parties

pub data Question { name: Text, kind: Kind, prompt: Text }

// Holds if the subject's wording is `option`, or if it's anything else when negated.
pub data Condition { subject: Blank, option: Text, is_negated: Bool }

// What a condition on parties compares with its option.
const party_count: Form = :agrees_with_names(Inflection { singular: "one", plural: "several" })

pub spec fn is_keyed_by_name(questions: Map<Text, Question>) -> Bool {
  every name, question in questions { question.name == name }
}

// Whether an answer to that kind of question is what the form reads.
pub spec fn suits(form: Form, kind: Kind) -> Bool {
  match kind {
    :text => form is :text
    :date => form is :date
    :number => form is :number(_) | :agrees_with_number(_)
    :money(currency) => form is :money(written, _) and written == currency
    :percent => form is :percent(_)
    :choice(options) => form == :choice(options)
    :parties => blanks.is_about_parties(form)
  }
}

pub spec fn is_askable(blank: Blank, questions: Map<Text, Question>) -> Bool {
  questions.get(blank.question) is some(question)
    and question.name == blank.question
    and suits(blank.form, question.kind)
}

// Whether it can be asked, and is one of the two sorts that the claims on `holds` cover.
pub spec fn is_decidable(condition: Condition, questions: Map<Text, Question>) -> Bool {
  is_askable(condition.subject, questions)
    and if condition.subject.form is :choice(options) {
      options.has(condition.option)
    } else {
      condition.subject.form == party_count and condition.option is "one" | "several"
    }
}

const name_chars = ascii_set_where(c => c is 'a'..='z' | 'A'..='Z' | '0'..='9' | '_' | '-')

pub fn is_name(text: Str) -> Bool {
  not text.is_empty() and text.skip(0, name_chars) == text.size
}

pub fn check_name(name: Str) {
  if not is_name(name) {
    fail Mistake { message: "a name has only letters, digits, - and _" }
  }
}

// Reads a declaration such as "fee dollars What is the fee?".
pub fn parse(declaration: Str) -> Question {
  words = declaration.words().list()
  [name, kind, _, ..] = words
    else fail Mistake { message: "write a question as: ? name kind Prompt" }
  check_name(name)
  Question { name, kind: parse_kind(kind), prompt: words[2..].join(" ") }
}

fn parse_kind(word: Str) -> Kind {
  if Currency.from_name(word) is some(currency) { return :money(currency) }
  match word {
    "text" => :text
    "number" => :number
    "percent" => :percent
    "date" => :date
    "parties" => :parties
    _ if word.has('/') => {
      options: List<Text> = word.split('/').map(option => Text(option))
      if not options.all(option => is_option(option)) or Set.of(options).size < options.size {
        fail Mistake { message: "a choice needs different words, as in fixed/hourly" }
      }

      :choice(options)
    }
    else => fail Mistake {
      message: "'{word}' isn't a kind: use text, number, percent, date, dollars, euros, pounds, parties or a choice such as yes/no",
    }
  }
}

fn is_option(word: Str) -> Bool { is_name(word) and answers.is_wording(word) }

pub fn find(questions: Map<Text, Question>, name: Str) -> Question {
  questions.get(name) else fail Mistake { message: "no question is named '{name}'" }
}

// Reads a mark such as "fee in words" or "client: is|are".
pub fn parse_blank(tag: Tag, questions: Map<Text, Question>) -> Blank {
  claim if succeeds and is_keyed_by_name(questions) { is_askable(result, questions) }

  question = find(questions, tag.subject())
  form = if tag.wordings is some(forms) {
    inflected_form(question.kind, tag.modifier, parse_inflection(forms))
  } else {
    plain_form(question.kind, tag.modifier)
  }

  Blank {
    question: question.name,
    form: form else fail Mistake { message: "\{{tag.text}} doesn't suit that kind of question" },
  }
}

fn parse_inflection(forms: Str) -> Inflection {
  [singular, plural] = forms.split('|').list()
    else fail Mistake { message: "give a singular and a plural, as in is|are" }

  Inflection {
    singular: singular.words().list().join(" "),
    plural: plural.words().list().join(" "),
  }
}

fn plain_form(kind: Kind, modifier: Modifier) -> Form? {
  match (kind, modifier) {
    (:text, :plain) => :text
    (:date, :plain) => :date
    (:choice(options), :plain) => :choice(options)
    (:number, :plain | :in_words) => :number(modifier is :in_words)
    (:money(currency), :plain | :in_words) => :money(currency, modifier is :in_words)
    (:percent, :plain | :in_words) => :percent(modifier is :in_words)
    (:parties, :plain) => :names
    (:parties, :other("signatures")) => :signatures
    (:parties, :other(word)) =>
      :pronoun(try Case.from_name(word.lower_ascii()), Capitals.of_word(word))
    else => none
  }
}

// Whether the answer is one that this kind of question takes.
pub spec fn has_answer(question: Question, given: Answers) -> Bool {
  if question.kind is :parties { return given.parties_for(question.name) is not none }
  typed = given.text_for(question.name) else return false
  match question.kind {
    :number => amounts.read_number(typed) is not none
    :date => dates.read(typed) is not none
    :money(currency) => amounts.read_money(typed, currency) is not none
    :percent => percents.read(typed) is not none
    :choice(options) => options.has(typed)
    :text | :parties => true
  }
}

pub fn Question.is_answered(self, given: Answers) -> Bool {
  claim result == has_answer(self, given)

  form = plain_form(@kind, :plain) else panic("every kind has a plain form")
  Blank { question: @name, form }.fill(given) is not none
}

fn inflected_form(kind: Kind, modifier: Modifier, words: Inflection) -> Form? {
  match (kind, modifier) {
    (:number, :plain) => :agrees_with_number(words)
    (:parties, :plain) => :agrees_with_names(words)
    (:parties, :other("after they")) => :agrees_with_pronoun(words)
    else => none
  }
}

// Reads what follows "if", such as "deposit", "not deposit" or "billing is not hourly".
pub fn parse_condition(text: Str, questions: Map<Text, Question>) -> Condition {
  // It's about the question and the option that are written, and is negated just if it says "not".
  claim if succeeds {
    spec (words, name) = (text.word_list(), result.subject.question)
    if result.is_negated {
      words == [name, "is", "not", result.option]
        or (words == ["not", name] and result.option == "yes")
    } else {
      words == [name, "is", result.option] or (words == [name] and result.option == "yes")
    }
  }

  claim if succeeds and is_keyed_by_name(questions) { is_decidable(result, questions) }

  parts: (Str, Str, Bool) = match text.words().list() {
    [name] => (name, "yes", false)
    ["not", name] => (name, "yes", true)
    [name, "is", option] => (name, option, false)
    [name, "is", "not", option] => (name, option, true)
    else => fail Mistake {
      message: "write a condition as: if name, if not name or if name is option",
    }
  }

  (name, option, is_negated) = parts
  form: Form = match find(questions, name).kind {
    :choice(options) if options.has(option) => :choice(options)
    :parties if option is "one" | "several" => party_count
    else => fail Mistake { message: "'{name}' can never be '{option}'" }
  }

  Condition { subject: Blank { question: name, form }, option, is_negated }
}

// Returns none until the question has been answered.
pub fn Condition.holds(self, given: Answers) -> Bool? {
  // A choice goes by the option that was picked, and any other answer leaves it undecided.
  claim if @subject.form is :choice(options) {
    if given.text_for(@subject.question) is some(picked) and options.has(picked) {
      result == if @is_negated { picked != @option } else { picked == @option }
    } else {
      result is none
    }
  }

  // "One" and "several" go by how many parties are named.
  claim if @subject.form == party_count and @option is "one" | "several" {
    if given.parties_for(@subject.question) is some(parties) {
      spec is_so = if @option == "one" { parties.size == 1 } else { parties.size > 1 }
      result == if @is_negated { not is_so } else { is_so }
    } else {
      result is none
    }
  }

  @accepts(try @subject.fill(given))
}

fn Condition.accepts(self, wording: Str) -> Bool { (wording == @option) != @is_negated }

pub fn Condition.opposite(self) -> Condition { Condition { ..self, is_negated: not @is_negated } }

// Whether these conditions could hold together, and along with those that are assumed to.
pub fn can_hold(conditions: [Condition], assumed: [Condition]) -> Bool {
  conditions.all(condition => {
    subject = condition.subject
    related = conditions.filter(other => other.subject == subject)
      + assumed.filter(other => other.subject == subject)
    subject.fixed_wordings().any(wording => related.all(other => other.accepts(wording)))
  })
}
