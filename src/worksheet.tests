import ./mistakes { Error }
import ./samples { refusal }

const asked =
  "? fee dollars F?\n? tip dollars T?\n? share percent S?\n? n number N?\n? on yes/no O?\n"

const most = "9,223,372,036,854,775,807"

// Returns the last formula's figures, or else why it has none.
fn worked(lines: Str, pairs: Str) -> Text {
  source = samples.parsed("{asked}{lines}\n\nText.")
  match work_out(source.formulas, samples.answered([], pairs)).last() else panic("there's one") {
    :known(money) => money.in_figures()
    :unknown => "unknown"
    :faulty(fault) => fault.reason()
  }
}

expect worked("? a = fee + n x tip - share of fee", "fee=100 n=3 tip=0.07 share=12.5") == "$87.71"
expect worked("? a = 2 x £1.50 - 10% of £5", "") == "£2.50"

test "each share is rounded by itself, and a half goes up" {
  expect worked("? a = 50% of fee", "fee=0.01") == "$0.01"
  expect worked("? a = 49.99% of fee", "fee=0.01") == "$0.00"
  expect worked("? a = 50% of fee + 50% of fee", "fee=0.05") == "$0.06"
  expect worked("? a = fee - 50% of fee", "fee=0.05") == "$0.02"
}

test "a term that's left out needs no answer, and adds nothing" {
  line = "? a = fee [if on: - tip]"
  expect worked(line, "fee=5 on=no tip={each("", "x", "2", "9")}") == "$5.00"
  expect worked(line, "fee=5 on=yes tip=2") == "$3.00"
  expect worked(line, each("fee=5 tip=2", "fee=5 on=yes", "on=no", "fee=x on=no")) == "unknown"
}

expect worked("? a = fee\n? b = a", "fee=1 a=9,000 b=9,000") == "$1.00"

test "a result can be from zero to the most that can be typed" {
  expect worked("? a = fee - tip", "fee=5 tip=5") == "$0.00"
  expect worked("? a = fee - tip", "fee=5 tip=5.01") == "a would be below zero"
  expect worked("? a = fee + tip", "fee={most} tip=0.99") == "${most}.99"
  expect worked("? a = fee + tip", "fee={most} tip=1") == "a would be too large"
  expect worked("? a = 100% of fee", "fee={most}.99") == "${most}.99"
}

test "a running total may be below zero, or of any size" {
  pairs = "fee={most}.99 n={most} tip=1"
  expect worked("? a = tip - fee + fee", pairs) == "$1.00"
  expect worked("? a = n x fee + tip - n x fee", pairs) == "$1.00"
  expect worked("? a = n x fee", pairs) == "a would be too large"
  expect worked("? a = tip - n x fee", pairs) == "a would be below zero"
}

test "an amount on the way to another can't be below zero" {
  expect worked("? a = fee - tip\n? b = a + $100", "fee=1 tip=2") == "unknown"
}

test "a fault that no answer has a part in refuses the template" {
  (lines, message) = each(
    ("? a = $5 - $10", "a would be below zero"),
    ("? b = a - $10\n? a = $5", "b would be below zero"),
    ("? a = {most} x $2", "a would be too large"),
  )
  expect refusal("{asked}{lines}\n\nText.") == Error { line: 6, message }
  expect worked("? a = $5 [if on: - $10]", "on=yes") == "a would be below zero"
}
