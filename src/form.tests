import ./affected
import ./agreement
import ./grammar { Party }
import ./model { Entries, Office }
import ./samples { sums }
import ./sums_model { Replies, Sheet }

fn form_for(given: Answers, text: Str = samples.text) -> List<Field> {
  source = samples.parsed(text)
  fields(source, given, Draft(source, given))
}

// Lists each field's question, and marks those that aren't answered.
fn summary(clients: [Str], pairs: Str, text: Str = samples.text) -> Text {
  form_for(samples.answered(clients, pairs), text)
    .map(field => {
      mark = match field.status {
        :answered => ""
        :optional => "+"
        :missing => "?"
        :invalid => "!"
        :conflict(_) => "*"
        :faulty(_) => "^"
      }

      "{if field.part is :pronoun { "pronoun" } else { field.question.name }}{mark}"
    })
    .join(" ")
}

test "a clause's blanks are only asked for once it's chosen" {
  expect summary([], "") == "client? secret? fee? court?"
  expect summary([], "secret=no") == "client? secret fee? court?"
  expect summary([], "secret=yes fee=x") == "client? secret years? fee! court?"
}

test "a pronoun is only asked of a sole party, and only if it's used" {
  expect summary(["Ann"], "secret=no") == "client client+ secret fee? court?"
  expect summary(["Ann"], "secret=yes") == "client client+ secret pronoun? years? fee? court?"
  expect summary(["Ann", "Bo"], "secret=yes") == "client client client+ secret years? fee? court?"
}

test "the answer that drops a clause is marked while another clause refers to it" {
  form = form_for(samples.answered(["Ann"], "secret=no court=yes"))
  expect form[2].status == :conflict(Conflict { question: "secret", referrer: 7, target: 2 })
}

// Every combination of a missing, a wrong and each right answer.
fn each_case(check: fn(Answers)) {
  clients: [List<Party>] = [
    [],
    [Party { name: "Ann" }],
    [Party { name: "" }, Party { name: "Ann", pronoun: :she }],
    [Party { name: "Ann" }, Party { name: "?" }],
    [Party { name: "Ann" }, Party { name: "Bo" }],
  ]

  for parties in clients {
    for secret in ["", "x", "yes", "no"] {
      for court in ["", "yes", "no"] {
        for rest in ["", "fee=1", "years=2", "fee=1 years=2", "fee=x years=2", "fee=1 years=x"] {
          var given = samples.answered([], "secret={secret} court={court} {rest}")
          given.parties["client"] = parties
          check(given)
        }
      }
    }
  }
}

test "the agreement can be finished exactly when every field is settled" {
  each_case(given => {
    is_settled = form_for(given).all(field => field.is_settled())
    expect (agreement.finish(samples.parsed(), given) is not none) == is_settled
  })
}

test "a finished agreement needs every answer that was asked for, and no other" {
  each_case(given => {
    text = agreement.finish(samples.parsed(), given) else return
    asked = form_for(given).map(field => field.question.name)
    for name, _ in given.typed {
      var without = given
      without.typed[name] = ""
      expect agreement.finish(samples.parsed(), without)
        == if asked.has(name) { none } else { text }
    }
  })
}

test "any template asks and says what a plain model does" (entries: Entries, offices: [Office; 4]) {
  source = template.parse(model.template_text(entries))
  for office in offices {
    (given, expected) = (office.answers(), model.expected(entries, office))
    form = fields(source, given, Draft(source, given))
    expect agreement.finish(source, given) == expected.text
    expect form.all(field => field.is_settled()) == (expected.text is not none)

    var asked: List<Text> = form.map(field => if field.part is :pronoun {
      Text("pronoun")
    } else {
      copy field.question.name
    })

    asked.dedup()
    expect asked == expected.asked

    // What isn't asked makes no difference to the agreement.
    var fewer = given
    fewer.typed.retain((name, _) => asked.has(name))
    fewer.parties.retain((name, _) => asked.has(name))
    expect agreement.finish(source, fewer) == expected.text
  }
}

test "an amount's conditions and chosen parts are asked for from left to right" {
  text = sums + `{outer}`
  expect summary([], "", text) == "n? b? on? a?"
  expect summary([], "on=no outer=1 inner=1", text) == "n? b? on a?"
  expect summary([], "on=yes", text) == "n? b? on p? c? client? a?"
}

test "they're asked for where the chosen text first needs the amount" {
  text = sums + `{a} [if on: {inner}] {c} {b}`
  expect summary([], "on=no", text) == "a? on c? b?"
  expect summary([], "on=yes", text) == "a? on b? c?"
  expect summary([], "on=no", sums + `[if on: {outer}]`) == "on"
}

test "an amount that's used many times over is only followed once" {
  lines = List.filled_by(200, n => "? a{n + 1} = a{n} + a{n} - a{n}\n").join("")
  expect summary([], "a0=1", "? a0 dollars A?\n{lines}\n\{a200}") == "a0"
}

test "each field that a faulty amount comes from needs attention, and no other" {
  text = sums + `{outer}`
  expect summary([], "n=1 b=0.99 on=no a=5", text) == "n b^ on a"
  expect summary([], "b=0.99 on=no", text) == "n? b^ on a?"
  expect summary(["Ann", "Bo"], "n=0 b=9 on=yes p=50 c=2 a=7.99", text)
    == "n^ b^ on^ p^ c^ client^ client^ client+ a^"
  expect summary(["Ann"], "n=0 b=9 on=yes p=50 c=2 a=7.99", text) == "n b on p c client client+ a"
}

test "a faulty amount that the chosen text doesn't need holds nothing up" {
  expect summary([], "b=0 on=no", sums + `{b} [if on: {inner}]`) == "b on"
  expect summary([], "b=0 on=no", sums + "? d = b [if on: + inner]\n\n\{d}") == "b on"
}

const price_answers =
  "fee=4,999.99 takes_deposit=yes share=50 in_parts=yes count=3 first=2027-12-31"

test "a schedule asks for its amount's parts, its count and its first date" {
  expect summary([], "", samples.price) == "fee? takes_deposit? in_parts?"
  expect summary([], price_answers, samples.price) == "fee takes_deposit share in_parts count first"
  expect summary([], "", sums + "? d date D?\n\n\{inner in n weekly payments from d}") == "b? n? d?"
}

test "a faulty schedule marks all of its fields, unless only the count is to blame" {
  (change, expected) = each(
    ("count=0", "fee takes_deposit share in_parts count^ first"),
    ("count=361 share=100 first=9999-12-31", "fee takes_deposit share in_parts count^ first"),
    ("count=361 fee=", "fee? takes_deposit share in_parts count^ first"),
    ("share=100", "fee^ takes_deposit^ share^ in_parts count^ first^"),
    ("share=100 first=", "fee^ takes_deposit^ share^ in_parts count^ first?"),
    ("first=9999-11-01", "fee^ takes_deposit^ share^ in_parts count^ first^"),
    ("first=9999-11-01 fee=x", "fee! takes_deposit^ share^ in_parts count^ first^"),
    ("share=100 in_parts=no", "fee takes_deposit share in_parts"),
  )
  text = samples.price.replace("monthly", each("monthly", "round monthly"))
  expect summary([], "{price_answers} {change}", text) == expected
}

test "a round schedule needs a whole dollar for each payment" {
  (change, expected) = each(
    ("fee=3", "fee takes_deposit in_parts count first"),
    ("fee=2", "fee^ takes_deposit^ in_parts count^ first^"),
    ("fee=2.99 first=", "fee^ takes_deposit^ in_parts count^ first?"),
    ("fee=0.50 count=1", "fee takes_deposit in_parts count first"),
    ("fee=1,000 count=361", "fee takes_deposit in_parts count^ first"),
  )
  text = samples.price.replace("monthly", "round monthly")
  expect summary([], "{price_answers} takes_deposit=no {change}", text) == expected
}

test "a payment of zero in a schedule that's written out is shown on its date" {
  expect summary([], "d=2027-01-01", "? d date D?\n\n\{$0.02 in 3 weekly payments from d}") == "d^"
  expect summary([], "d=2027-01-01", "? d date D?\n\n\{$2 in 3 round weekly payments from d}")
    == "d^"
}

test "any amounts and schedules ask, mark and say what a plain model does" (
  sheet: Sheet,
  sets_of_replies: [Replies; 6],
) {
  parsed = samples.accepted(sheet.text())
  expect (parsed is none) == sheet.is_refused(sets_of_replies[0])

  source = parsed else return
  for replies in sets_of_replies {
    (given, expected) = (replies.answers(), sheet.expected(replies))
    form = fields(source, given, Draft(source, given))
    expect agreement.finish(source, given) == expected.text
    expect form.all(field => field.is_settled()) == (expected.text is not none)
    expect Set.of(form.map(field => field.question.name)).keys()
      == Set.of(expected.traces.flat_map(trace => trace.asked)).keys()

    for field in form {
      (name, shown) = (field.question.name, affected.blocks(field, source, given))
      for at, trace in expected.traces { expect shown.has(at) == trace.asked.has(name) }
      if is_unfilled(field.value(given)) { continue }
      expect (field.status is :faulty(_)) == expected.traces.any(trace => trace.marked.has(name))
    }
  }
}
