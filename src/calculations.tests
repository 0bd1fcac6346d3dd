import ./agreement
import ./samples
import ./template

fn written(text: Str, pairs: Str) -> Text? {
  source = template.parse("{samples.hours}\n\n{text}") catch e {
    return "line {e.line}: {e.message}"
  }

  agreement.finish(source, samples.answered([], pairs)).map(whole => Text(whole.trim_end()))
}

test "a worked-out amount is written as any amount is" {
  expect written(`Pay {due}.`, "paid=100 hours=3 rate=40.50") == "Pay £1,046.50."
  expect written(`Pay {due}.`, "paid=146.50 hours=3 rate=40.50") == "Pay £1,000.00."
  expect written(`{left in words}`, "paid=1 hours=1 rate=0.01")
    == "twenty-four pounds and one penny (£24.01)"
}

test "nothing is written while an amount that the text needs is unknown or faulty" {
  pairs = each("paid=146.51 hours=3 rate=40.50", "paid=1 hours=3", "left=1 due=1")
  expect written(`Pay {due}.`, pairs) is none
  expect written("Pay nothing.", pairs) == "Pay nothing."
}

test "a mark that doesn't suit an amount is refused" {
  tag = each(`{due their}`, `{due: is|are}`, `{due in words: a|b}`)
  expect written(tag, "") == "line 7: {tag} doesn't suit an amount"
}

expect written("? 5 = due\n\n\{5 in words}", "") is some(text) and text.contains("'5' is both")
expect written("[if due: Pay.]", "") == "line 7: no question is named 'due'"
