import ./mistakes { Error }
import ./samples { finished, refusal }

const asked = "{samples.hours}\n\n"

test "a worked-out amount is written as any amount is" {
  expect finished(asked + `Pay {due}.`, "paid=100 hours=3 rate=40.50") == "Pay £1,046.50.\n"
  expect finished(asked + `Pay {due}.`, "paid=146.50 hours=3 rate=40.50") == "Pay £1,000.00.\n"
  expect finished(asked + `{left in words}`, "paid=1 hours=1 rate=0.01")
    == "twenty-four pounds and one penny (£24.01)\n"
}

test "nothing is written while an amount that the text needs is unknown or faulty" {
  pairs = each("paid=146.51 hours=3 rate=40.50", "paid=1 hours=3", "left=1 due=1")
  expect finished(asked + `Pay {due}.`, pairs) is none
  expect finished(asked + "Pay nothing.", pairs) == "Pay nothing.\n"
}

test "a mark that doesn't suit an amount is refused" {
  tag = each(`{due their}`, `{due: is|are}`, `{due in words: a|b}`)
  expect refusal(asked + tag) == Error { line: 7, message: "{tag} doesn't suit an amount" }
}

expect refusal(asked + "? 5 = due\n\n\{5 in words}") is some(e)
  and e.message.contains("'5' is both")

expect refusal(asked + "[if due: Pay.]") == Error { line: 7, message: "no question is named 'due'" }
