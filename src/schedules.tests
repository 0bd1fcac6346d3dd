import ./mistakes { Error }
import ./samples { finished, refusal }

const asked =
  "? fee dollars F?\n? n number N?\n? first date D?\n? on yes/no O?\n? half = 50% of fee\n\n"

const typed = "fee=1 n=2 first=2027-01-31 on=yes"

const two_payments = """
  Payment 1 of 2: $0.50, due January 31, 2027
  Payment 2 of 2: $0.50, due February 28, 2027
  Total: $1.00
  """

test "the amount and the count are names, or are written out" {
  (amount, count) = (each("fee", "$1", "whole"), each("n", "2"))
  text = "? whole = 2 x half\n\n\{{amount} in {count} monthly payments from first}"
  expect finished(asked + text, typed) == "{two_payments}\n"
}

test "a schedule goes wherever a signature block can" {
  tag = "\{fee in n monthly\npayments from first}"
  expect finished("{asked}Pay:\n\n{tag}\n\nSigned.", typed) == "Pay:\n\n{two_payments}\n\nSigned.\n"
  expect finished("{asked}Pay [if on: {tag}].", typed) == "Pay\n{two_payments}.\n"
  expect finished("{asked}Pay [if on: {tag}].", "on=no n=0") == "Pay.\n"
}

test "a schedule has lines of its own" {
  gap = each("\n", " ")
  text = "Pay as follows:{gap}\{$100 in 2 monthly payments from first}{gap}10 days of grace apply."
  expect finished(asked + text, typed) == """
    Pay as follows:
    Payment 1 of 2: $50.00, due January 31, 2027
    Payment 2 of 2: $50.00, due February 28, 2027
    Total: $100.00
    10 days of grace apply.

    """
}

test "a schedule that's dropped breaks no line, and a period that touches one stays" {
  tag = `{$100 in 1 monthly payments from first}`
  lines = "Payment 1 of 1: $100.00, due January 31, 2027\nTotal: $100.00"
  optional = "{asked}Pay now [if on: or thus: {tag}] by check."
  expect finished(optional, "on=no") == "Pay now by check.\n"
  expect finished(optional, typed) == "Pay now or thus:\n{lines}\nby check.\n"
  expect finished("{asked}Pay thus: {tag}.", typed) == "Pay thus:\n{lines}.\n"
}

test "nothing is written while a schedule is unknown or faulty" {
  change = each("fee=", "n=", "first=", "n=0", "n=361", "fee=0.02", "first=9999-12-01")
  tag = `{half in n monthly payments from first}`
  expect finished(asked + tag, "fee=100 n=2 first=2027-01-31 {change}") is none
}

test "a faulty schedule is refused, with its line" {
  (words, message) = each(
    ("fee in 0 monthly payments from first", "a schedule has 1 to 360 payments"),
    ("fee in 361 monthly payments from first", "a schedule has 1 to 360 payments"),
    ("fee in n yearly payments from first", "payments are weekly, monthly or quarterly"),
    ("fee in 361 round monthly payments from first", "a schedule has 1 to 360 payments"),
    ("fee in n round yearly payments from first", "payments are weekly, monthly or quarterly"),
    ("fee in n round payments from first", "payments are weekly, monthly or quarterly"),
    ("fee in round monthly payments from first", "no question is named 'round'"),
    ("5 in n monthly payments from first", "'5' isn't an amount"),
    ("tip in n monthly payments from first", "no question is named 'tip'"),
    ("fee in half monthly payments from first", "'half' isn't a number"),
    ("fee in n monthly payments from n", "'n' isn't a date question"),
    ("fee in n monthly payments from 2027-01-31", "'2027-01-31' isn't a date question"),
  )
  expect refusal("{asked}Pay\n[if on: \{{words}}]") == Error { line: 8, message }
}

test "a round schedule's amount and count are names, or are written out" {
  (amount, count) = (each("fee", "$5", "whole"), each("n", "2"))
  text = "? whole = 2 x half\n\n\{{amount} in {count} round monthly payments from first}"
  expect finished(asked + text, "fee=5 n=2 first=2027-01-31") == """
    Payment 1 of 2: $3.00, due January 31, 2027
    Payment 2 of 2: $2.00, due February 28, 2027
    Total: $5.00

    """
}

test "round goes just before the interval, and nowhere else" {
  tag = each(
    `{fee in n monthly round payments from first}`,
    `{fee in round n monthly payments from first}`,
    `{fee in n round round monthly payments from first}`,
    `{fee in n exact monthly payments from first}`,
  )
  expect refusal(asked + tag)
    == Error { line: 7, message: "{tag} doesn't suit that kind of question" }
}

test "a count may be named round" {
  (start, pairs) = ("{asked}? round number R?\n\n", "fee=1 round=2 first=2027-01-31")
  expect finished(start + `{fee in round monthly payments from first}`, pairs) == "{two_payments}\n"
  expect finished(start + `{$5 in round round monthly payments from first}`, pairs) is some(text)
    and text.starts_with("Payment 1 of 2: $3.00,")
}

// These words have a schedule's shape, but they're a singular and a plural.
expect finished(asked + `{n: in a|two monthly payments from now}`, typed)
  == "two monthly payments from now\n"
