import ./draft { Draft }
import ./samples

fn fields_of(source: Template, given: Answers) -> List<Field> {
  form.fields(source, given, Draft(source, given))
}

test "a field affects the paragraphs that use it" {
  (source, given) = (samples.parsed(), samples.answered(["Ann"], "secret=yes"))
  expect fields_of(source, given).map(field => blocks(field, source, given))
    == [[1, 3], [1, 3], [2, 3, 5], [3], [3], [5], [6, 7]]
}

test "a field affects the paragraphs whose amounts it goes into" {
  source = samples.parsed(samples.sums + "\{inner}\n\n\{outer}\n\n\{c}")
  for (pairs, expected) in [
    ("on=no", "b01 n1 on1 a1 c2"),
    ("on=yes", "b01 n1 on1 p1 c12 client1 a1"),
  ] {
    given = samples.answered([], pairs)
    shown = fields_of(source, given).map(field => {
      field.question.name + blocks(field, source, given).map(at => "{at}").join("")
    })

    expect shown.join(" ") == expected
  }
}
