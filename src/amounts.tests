import ./readers

fn words_for(typed: Str, currency: Currency = :dollars) -> Text? {
  read_money(typed, currency).map(money => money.in_words())
}

expect words_for("1200.5") == "one thousand two hundred dollars and fifty cents ($1,200.50)"
expect words_for("$1,000") == "one thousand dollars ($1,000.00)"
expect words_for("1.01") == "one dollar and one cent ($1.01)"
expect words_for("0") == "zero dollars ($0.00)"
expect words_for("£0.02", :pounds) == "two pence (£0.02)"
expect words_for("€2.01", :euros) == "two euros and one cent (€2.01)"
expect words_for("1.02", :euros) == "one euro and two cents (€1.02)"
expect words_for("1.01", :pounds) == "one pound and one penny (£1.01)"
expect words_for("2", :pounds) == "two pounds (£2.00)"
expect number_in_words(1500) == "one thousand five hundred (1,500)"

test "an amount that could be misread is refused" {
  typed = each("", "$", "12,50", "1.200", "1,2345", ",100", "-5", "1.", ".5", "1.-5", "1e3", "£5")
  expect words_for(typed) is none
}

expect read_number("9223372036854775807") == Int.max_value()
expect read_number("9223372036854775808") is none

test "the words and the figures are both the amount" (money: Money) {
  (words, some(figures)) = money.in_words().cut_text(" (") else panic("there are no figures")
  expect read_money(figures.trim_suffix(")"), money.currency) == money

  var units = 0, coins = 0
  for part in words.split_text(" and ") {
    (count, some(noun)) = part.cut_last(' ') else panic("there's no noun")
    if ["cent", "cents", "penny", "pence"].has(noun) {
      coins += readers.number_in(count)
    } else {
      units += readers.number_in(count)
    }
  }

  expect units == money.units and coins == money.coins
}
