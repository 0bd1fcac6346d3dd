// The places in a template whose wording comes from an answer.
import ./amounts { Currency }
import ./answers { Answers }
import ./dates
import ./grammar { Capitals, Case, Party, Pronoun }
import ./percents

pub data Blank { question: Text, form: Form }

// The singular and plural of a word or an ending, as in "is" and "are".
pub data Inflection { singular: Text, plural: Text }

// How the answer is read, and what's written for it.
pub type Form =
  | text
  | date
  | choice(options: List<Text>)
  | number(is_in_words: Bool)
  | money(Currency, is_in_words: Bool)
  | percent(is_in_words: Bool)
  | agrees_with_number(Inflection)
  | names
  | signatures
  | pronoun(Case, Capitals)
  | agrees_with_names(Inflection)
  // This differs for one person who goes by "they": Sam agrees, but they agree.
  | agrees_with_pronoun(Inflection)

const signature_line = "______________________________"

pub spec fn is_about_pronoun(form: Form) -> Bool {
  form is :pronoun(_, _) | :agrees_with_pronoun(_)
}

pub spec fn is_about_parties(form: Form) -> Bool {
  form is :names | :signatures | :agrees_with_names(_) or is_about_pronoun(form)
}

// Whether the blank's wording hangs on the pronoun of a party who's alone.
pub spec fn wants_pronoun(blank: Blank, given: Answers) -> Bool {
  is_about_pronoun(blank.form) and given.parties_for(blank.question) is some([_])
}

spec fn agrees_with(parties: [Party], form: Form, text: [u8]) -> Bool {
  goes_by: Pronoun? = if parties is [party] { party.pronoun } else { :they }
  match form {
    :names => grammar.is_list_of(parties, text)
    :signatures => text == parties.map(party => signature_line + "\n" + party.name).join("\n\n")
    :pronoun(case, capitals) =>
      goes_by is some(pronoun) and text == grammar.word_for(pronoun, case, capitals)
    :agrees_with_names(words) => text == if parties is [_] { words.singular } else { words.plural }
    :agrees_with_pronoun(words) => goes_by is some(pronoun)
      and text == if pronoun is :they { words.plural } else { words.singular }
    else => false
  }
}

// Forms that aren't about an amount suit any text.
spec fn states_amount(typed: [u8], form: Form, text: [u8]) -> Bool {
  match form {
    :number(is_in_words) => amounts.value_of_figures(typed) is some(number)
      and if is_in_words {
        amounts.states_number(text, number)
      } else {
        amounts.value_of_figures(text) == number
      }
    :money(currency, is_in_words) => amounts.coins_in_figures(typed, currency) is some(total)
      and amounts.is_wording_for(text, currency, total, is_in_words)
    :agrees_with_number(words) => amounts.value_of_figures(typed) is some(number)
      and text == if number == 1 { words.singular } else { words.plural }
    else => true
  }
}

// Returns the wording, or none if the answer is missing or doesn't suit the question.
pub fn Blank.fill(self, answers: Answers) -> Text? {
  // No blank is ever filled in with a guess or a default.
  claim if result is not none {
    answers.text_for(@question) is not none or answers.parties_for(@question) is not none
  }

  // An amount or a date is filled in whenever its answer can be read.
  spec typed_text = answers.text_for(@question)
  claim match @form {
    :date => (result is not none) == (typed_text is some(typed) and dates.read(typed) is not none)
    :number(_) | :agrees_with_number(_) =>
      (result is not none) == (typed_text is some(typed) and amounts.read_number(typed) is not none)
    :money(currency, _) => (result is not none)
      == (typed_text is some(typed) and amounts.read_money(typed, currency) is not none)
    :percent(_) =>
      (result is not none) == (typed_text is some(typed) and percents.read(typed) is not none)
    else => true
  }

  claim if @form is :text { result == answers.text_for(@question) }
  claim if @form is :choice(options) {
    result
      == if answers.text_for(@question) is some(picked) and options.has(picked) {
        some(picked)
      } else {
        none
      }
  }

  // Words and figures both give the amount that was typed.
  claim if result is some(text) and answers.text_for(@question) is some(typed) {
    states_amount(typed, @form, text)
  }

  // Lists, pronouns and verbs agree with the parties, and all that they wait for is the names and a
  // sole party's pronoun.
  claim if is_about_parties(@form) {
    match answers.parties_for(@question) {
      none => result is none
      some(parties) => match result {
        some(text) => agrees_with(parties, @form, text)
        none => is_about_pronoun(@form) and parties is [party] and party.pronoun is none
      }
    }
  }

  match @form {
    :text => answers.text_for(@question)
    :date => dates.write(try dates.read(try answers.text_for(@question)))
    :choice(options) => {
      chosen = try answers.text_for(@question)
      if options.has(chosen) { chosen } else { none }
    }
    :number(is_in_words) => {
      number = try amounts.read_number(try answers.text_for(@question))
      proof amounts.figures_read_back(number)
      if is_in_words { amounts.number_in_words(number) } else { number.with_commas() }
    }
    :money(currency, is_in_words) => {
      money = try amounts.read_money(try answers.text_for(@question), currency)
      if is_in_words { money.in_words() } else { money.in_figures() }
    }
    :percent(is_in_words) => {
      percent = try percents.read(try answers.text_for(@question))
      if is_in_words { percents.in_words(percent) } else { percents.in_figures(percent) }
    }
    :agrees_with_number(words) => {
      words.choose(try amounts.read_number(try answers.text_for(@question)) == 1)
    }
    :names => grammar.list_names(try answers.parties_for(@question))
    :signatures => signature_lines(try answers.parties_for(@question))
    :pronoun(case, capitals) => {
      word = (try grammar.pronoun_for(try answers.parties_for(@question))).in_case(case)
      match capitals {
        :lower => word
        :initial => word[..1].upper_ascii() + word[1..]
        :upper => word.upper_ascii()
      }
    }
    :agrees_with_names(words) => words.choose((try answers.parties_for(@question)).size == 1)
    :agrees_with_pronoun(words) => {
      words.choose((try grammar.pronoun_for(try answers.parties_for(@question))) != :they)
    }
  }
}

// Whether the wording depends on one party's own pronoun. Several parties are always "they".
pub fn Blank.needs_pronoun(self, answers: Answers) -> Bool {
  @form is :pronoun(_, _) | :agrees_with_pronoun(_) and answers.parties_for(@question) is some([_])
}

// Returns the wordings that the template itself gives for this blank, if it does.
pub fn Blank.fixed_wordings(self) -> List<Text> {
  match @form {
    :choice(options) => options
    :agrees_with_number(words) | :agrees_with_names(words) | :agrees_with_pronoun(words) => {
      [words.singular, words.plural]
    }
    else => []
  }
}

fn Inflection.choose(self, is_singular: Bool) -> Text {
  if is_singular { @singular } else { @plural }
}

fn signature_lines(parties: [Party]) -> Text {
  parties.map(party => "{signature_line}\n{party.name}").join("\n\n")
}
