// The words that depend on who the parties are.

pub table Pronoun | object: Str | possessive: Str | independent: Str | reflexive: Str {
  he              | "him"       | "his"           | "his"            | "himself"
  she             | "her"       | "her"           | "hers"           | "herself"
  they            | "them"      | "their"         | "theirs"         | "themselves"
  it              | "it"        | "its"           | "its"            | "itself"
}

// A template asks for a pronoun by writing the plural one that would fit there.
pub type Case = they | them | their | theirs | themselves

// Which of a word's letters are capitals, as in her, Her and HER.
pub type Capitals = lower | initial | upper

// A word that isn't wholly in capitals goes by its first letter.
pub fn Capitals.of_word(word: Str) -> Capitals {
  if word == word.upper_ascii() { return :upper }
  if word.get(0) is some('A'..='Z') { :initial } else { :lower }
}

// A person or a company. The pronoun is only asked for if the agreement uses it.
pub data Party { name: Text, pronoun: Pronoun? = none }

pub fn Pronoun.in_case(self, case: Case) -> Text {
  match case {
    :they => @name
    :them => @object
    :their => @possessive
    :theirs => @independent
    :themselves => @reflexive
  }
}

// Only claims use this, so it checks the table above.
pub spec fn word_for(pronoun: Pronoun, case: Case, capitals: Capitals) -> [u8] {
  words: [Text] = match pronoun {
    :he => ["he", "him", "his", "his", "himself"]
    :she => ["she", "her", "her", "hers", "herself"]
    :they => ["they", "them", "their", "theirs", "themselves"]
    :it => ["it", "it", "its", "its", "itself"]
  }

  word = words[Int(case)]
  match capitals {
    :lower => word
    :initial => [word[0] - 'a' + 'A'] + word[1..]
    :upper => word.bytes.map(letter => letter - 'a' + 'A')
  }
}

// Returns the pronoun for these parties together, or none if it isn't known yet.
pub fn pronoun_for(parties: [Party]) -> Pronoun? {
  match parties {
    [] => none
    [party] => party.pronoun
    else => :they
  }
}

// Whether the text names each party once and in order, with "and" before the last.
pub spec fn is_list_of(parties: [Party], text: [u8]) -> Bool {
  names = parties.map(party => party.name)
  match names {
    [] => text.is_empty()
    [only] => text == only
    [first, second] => text == first + " and " + second
    else => {
      mark = if names.any(name => name.has(',')) { "; " } else { ", " }
      text == names[..names.size - 1].join(mark) + mark + "and " + names[names.size - 1]
    }
  }
}

// Returns "A", "A and B" or "A, B, and C". Semicolons separate names that have commas of their own.
pub fn list_names(parties: [Party]) -> Text {
  claim is_list_of(parties, result)

  names = parties.map(party => party.name)
  if names.size <= 2 { return names.join(" and ") }
  separator = if names.any(name => name.has(',')) { "; " } else { ", " }
  "{names[..names.size - 1].join(separator)}{separator}and {names[names.size - 1]}"
}

fn listed(names: [Str]) -> Text { list_names(names.map(name => Party { name })) }

expect listed(["Ann"]) == "Ann"
expect listed(["Ann", "Bo"]) == "Ann and Bo"
expect listed(["Ann", "Bo", "Cy"]) == "Ann, Bo, and Cy"
expect listed(["Ann", "Acme, Inc.", "Cy"]) == "Ann; Acme, Inc.; and Cy"

test "two parties are they, whatever each of them is" (first: Party, second: Party) {
  expect pronoun_for([first, second]) == :they
  expect pronoun_for([first]) == first.pronoun
}

expect Case.all.map(case => Pronoun.she.in_case(case)) == ["she", "her", "her", "hers", "herself"]
expect Case.all.all(case => Pronoun.they.in_case(case) == case.name)
