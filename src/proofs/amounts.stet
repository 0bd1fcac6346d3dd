// Lemmas for the claims that an amount reads back from its text.
part of amounts

proof fn replacing_drops_commas(text: [u8]) {
  decreases text.size
  claim text.replace(",", "") == text.filter(byte => byte != ',')

  if text.find_bytes(",") is some(at) {
    replacing_drops_commas(text[at + 1..])
    filter_all(text[..at], byte => byte != ',')
  }
}

pub proof fn figures_read_back(number: Whole) {
  claim value_of_figures(decimal_with_commas(number)) == number

  decimal_without_commas(number)
}

proof fn halves_read_back(units: [u8], coins: [u8], money: Money) {
  require count_in_words(units, money.currency.unit, money.currency.units) == money.units
  require count_in_words(coins, money.currency.coin, money.currency.coins) == money.coins
  claim words_come_to(units + " and " + coins, money.currency, money.units * 100 + money.coins)

  both = units + " and " + coins
  prove both[..units.size] == units and both[units.size..] == " and " + coins
}
