// Numbers and money: reading what the user typed, and writing it in figures and words.
import ./numerals { Whole }

pub table Currency | symbol: Str | unit: Str | units: Str | coin: Str | coins: Str {
  dollars          | "$"         | "dollar"  | "dollars"  | "cent"    | "cents"
  euros            | "€"         | "euro"    | "euros"    | "cent"    | "cents"
  pounds           | "£"         | "pound"   | "pounds"   | "penny"   | "pence"
}

pub fn Currency.is_noun(self, word: Str) -> Bool { [@unit, @units, @coin, @coins].has(word) }

pub data Money { currency: Currency, units: Whole, coins: Coins }
pub type Coins = Int where 0 <= it < 100

// Commas have to be between thousands, so that a European "12,50" isn't taken for 1,250.
pub fn read_number(typed: Str) -> Whole? {
  number = try typed.replace(",", "").parse_digits(10)
  if typed.has(',') and typed != number.with_commas() { return none }
  number
}

// Reads "1200", "1,200.5" or "$1,200.50". It never rounds.
pub fn read_money(typed: Str, currency: Currency) -> Money? {
  (whole, fraction) = typed.trim_prefix(currency.symbol).cut('.')
  digits = fraction else "00"
  if digits.size is not 1..=2 { return none }
  coins = try Coins.of(try digits.pad_end(2, '0').parse_digits(10))
  Money { currency, units: try read_number(whole), coins }
}

// Returns "thirty (30)". Words are only ever written along with their own figures, so that no
// template can pair the words for one answer with the figures for another.
pub fn number_in_words(number: Whole) -> Text {
  "{numerals.spell(number)} ({number.with_commas()})"
}

pub fn Money.in_figures(self) -> Text {
  "{@currency.symbol}{@units.with_commas()}.{@coins.zero_pad(2)}"
}

// Returns "twelve dollars and five cents ($12.05)".
pub fn Money.in_words(self) -> Text {
  units = counted(@units, @currency.unit, @currency.units)
  coins = counted(@coins, @currency.coin, @currency.coins)
  words = if @coins == 0 { units } else if @units == 0 { coins } else { "{units} and {coins}" }
  "{words} ({@in_figures()})"
}

fn counted(count: Whole, one: Str, several: Str) -> Text {
  "{numerals.spell(count)} {if count == 1 { one } else { several }}"
}
