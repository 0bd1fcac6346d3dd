fn with_typed(form: Form, typed: Str) -> Text? {
  Blank { question: "q", form }.fill(Answers { typed: Map.of_pairs([("q", typed)]) })
}

fn with_parties(form: Form, parties: List<Party>) -> Text? {
  Blank { question: "q", form }.fill(Answers { parties: Map.of_pairs([("q", parties)]) })
}

const ann = Party { name: "Ann", pronoun: :she }
const sam = Party { name: "Sam", pronoun: :they }
const to_be = Inflection { singular: "is", plural: "are" }

expect with_typed(:text, "  a logo ") == "a logo"
expect with_typed(:date, "2027-03-01") == "March 1, 2027"
expect with_typed(:number(false), "1500") == "1,500"
expect with_typed(:number(true), "30") == "thirty (30)"
expect with_typed(:number(false), "thirty") is none
expect with_typed(:money(:dollars, false), "5") == "$5.00"
expect with_typed(:money(:dollars, true), "5") == "five dollars ($5.00)"
expect with_typed(:choice(["fixed", "hourly"]), "hourly") == "hourly"
expect with_typed(:choice(["fixed", "hourly"]), "daily") is none

expect ["0", "1", "2"].filter_map(typed => with_typed(:agrees_with_number(to_be), typed))
  == ["are", "is", "are"]

test "a second party changes the list, the pronoun and the verb" {
  forms: [Form] = [:names, :pronoun(:their, :initial), :agrees_with_names(to_be)]
  expect forms.filter_map(form => with_parties(form, [ann])) == ["Ann", "Her", "is"]
  expect forms.filter_map(form => with_parties(form, [ann, sam])) == ["Ann and Sam", "Their", "are"]
}

test "one person who goes by they takes a plural verb only after the pronoun" {
  expect with_parties(:agrees_with_names(to_be), [sam]) == "is"
  expect with_parties(:agrees_with_pronoun(to_be), [sam]) == "are"
  expect with_parties(:agrees_with_pronoun(to_be), [ann]) == "is"
}

test "a row with no name isn't a party" {
  expect with_parties(:pronoun(:they, :lower), [Party { name: " " }, ann]) == "she"
  expect with_parties(:names, [Party { name: "" }]) is none
}

test "a pronoun is never guessed" {
  expect with_parties(:pronoun(:they, :lower), [Party { name: "Ann" }]) is none
}

expect with_parties(:signatures, [ann, sam]) == "{signature_line}\nAnn\n\n{signature_line}\nSam"
