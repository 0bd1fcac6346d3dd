// Lemmas for the claims that an amount reads back from its text.
part of amounts

proof fn replacing_drops_commas(text: [u8]) {
  decreases text.size
  claim text.replace(",", "") == text.filter(byte => byte != ',')

  if text.find_bytes(",") is some(at) {
    replacing_drops_commas(text[at + 1..])
    prove text == text[..at] + "," + text[at + 1..]
    filter_all(text[..at], byte => byte != ',')
  } else {
    filter_all(text, byte => byte != ',')
  }
}

pub proof fn figures_read_back(number: Whole) {
  claim value_of_figures(decimal_with_commas(number)) == number

  decimal_without_commas(number)
  decimal_back(number)
}

proof fn halves_read_back(units: [u8], coins: [u8], money: Money) {
  require count_in_words(units, money.currency.unit, money.currency.units) == money.units
  require count_in_words(coins, money.currency.coin, money.currency.coins) == money.coins
  claim words_come_to(units + " and " + coins, money.currency, money.units * 100 + money.coins)

  both = units + " and " + coins
  prove both[..units.size] == units and both[units.size..] == " and " + coins
  prove halves_come_to(
    both[..units.size],
    both[units.size..],
    money.currency,
    money.units * 100 + money.coins,
  )
}

proof fn brackets_read_back(words: [u8], figures: [u8]) {
  require not figures.has('(')
  claim words_and_figures(words + " (" + figures + ")") == some((words, figures))

  prove (words + " (" + figures + ")").find_last('(') == words.size + 1
}
