import ./model { Entries, Office }
import ./samples

fn started(clients: [Str], pairs: Str) -> Interview {
  Interview(samples.parsed(), samples.answered(clients, pairs))
}

fn Interview.names(self) -> List<Text> { @given.rows_for("client").map(party => party.name) }

expect started(["Ann"], "secret=no").current()?.question.name == "fee"

test "typing in the spare row adds a party, and leaving a name empty removes one" {
  var interview = started([], "")
  interview.answer("Ann")
  interview.move_to(1)
  interview.answer("Bo")
  expect interview.names() == ["Ann", "Bo"]

  interview.move_to(0)
  interview.answer("")
  interview.move_to(1)
  expect interview.names() == ["Bo"] and interview.position == 0
}

test "a pronoun stays with its party, and goes when the name is erased" {
  var interview = started(["Ann"], "secret=yes")
  interview.answer("she")
  interview.move_to(1)
  interview.answer("Bo")
  expect interview.given.rows_for("client").map(party => party.pronoun) == [:she, none]

  interview.move_to(0)
  interview.answer("")
  interview.answer("Cy")
  expect interview.given.rows_for("client").all(party => party.pronoun is none)
}

test "a dropped clause's answers are there when it's chosen again" {
  var interview = started(["Ann", "Bo"], "secret=yes years=3")
  before = interview.fields
  interview.move_to(3)
  interview.answer("no")
  interview.answer("yes")
  expect interview.fields == before and interview.given.typed_for("years") == "3"
}

test "options go round in both directions" {
  var interview = started(["Ann"], "secret=yes")
  interview.choose(is_backward: true)
  expect interview.given.rows_for("client")[0].pronoun == :it
  interview.choose()
  expect interview.given.rows_for("client")[0].pronoun == :he
}

type Step = move(u8) | next_option | erase | name | junk

test "the cursor stays on the field that the user chose" (steps: List<Step>) {
  check_cursor(started([], ""), steps)
}

type Steps = List<Step> where it.size <= 12

test "the cursor stays put on any template" (entries: Entries, office: Office, steps: Steps) {
  interview = Interview(template.parse(model.template_text(entries)), office.answers())
  if not interview.fields.is_empty() { check_cursor(interview, steps) }
}

fn check_cursor(start: Interview, steps: [Step]) {
  var interview = copy start
  for step in steps {
    var expected = interview.fields[interview.position]
    match step {
      :move(to) => {
        target = Int(to) % interview.fields.size
        expected = interview.fields[target]
        value = expected.value(interview.given)
        interview.move_to(target)
        expect interview.fields[interview.position].value(interview.given) == value
      }
      :next_option => interview.choose()
      :erase => interview.answer("")
      :name => interview.answer("Ann")
      :junk => interview.answer("?")
    }

    now = interview.fields[interview.position]
    expect now.question == expected.question and (step is :move(_) or now.part == expected.part)
  }
}
