// Numbers and money: reading what the user typed, and writing it in figures and words.
import ./numerals { Whole }

part proofs/amounts

pub table Currency | symbol: Str | unit: Str | units: Str | coin: Str | coins: Str {
  dollars          | "$"         | "dollar"  | "dollars"  | "cent"    | "cents"
  euros            | "€"         | "euro"    | "euros"    | "cent"    | "cents"
  pounds           | "£"         | "pound"   | "pounds"   | "penny"   | "pence"
}

pub fn Currency.nouns(self) -> List<Text> { [@unit, @units, @coin, @coins] }

pub data Money { currency: Currency, units: Whole, coins: Coins }
pub type Coins = Int where 0 <= it < 100

// The most that can be typed, in hundredths.
pub const max_coins: i128 = i128(Int.max_value()) * 100 + 99

pub fn Money.in_coins(self) -> i128 { i128(@units) * 100 + @coins }

pub fn Money.of_coins(currency: Currency, coins: i128) -> Money {
  require 0 <= coins <= max_coins

  Money { currency, units: Int(coins / 100), coins: Int(coins % 100) }
}

// The number that someone gets by reading figures such as "1,200".
pub spec fn value_of_figures(text: [u8]) -> Int? {
  text.filter(byte => byte != ',').parse_digits(10)
}

// The same for an amount such as "$1,200.5", in hundredths.
pub spec fn coins_in_figures(text: [u8], currency: Currency) -> Int? {
  hundredths_in_figures(text.strip_prefix(currency.symbol) else text)
}

pub spec fn hundredths_in_figures(text: [u8]) -> Int? {
  (whole, fraction) = text.cut('.')
  hundredths = match fraction {
    none => 0
    some(digits) if digits.size == 1 => (try digits.parse_digits(10)) * 10
    some(digits) if digits.size == 2 => try digits.parse_digits(10)
    else => return none
  }

  (try value_of_figures(whole)) * 100 + hundredths
}

// Reads "two dollars" as 2. Returns none if the noun is another, or doesn't agree with the number.
spec fn count_in_words(text: [u8], one: [u8], several: [u8]) -> Int? {
  at = try text.find_last(' ')
  count = try numerals.value_of(text[..at])
  if text[at + 1..] == (if count == 1 { one } else { several }) { count } else { none }
}

// Whether words such as "two dollars and five cents" come to this many hundredths.
spec fn words_come_to(text: [u8], currency: Currency, total: Int) -> Bool {
  (count_in_words(text, currency.unit, currency.units) is some(units) and units * 100 == total)
    or count_in_words(text, currency.coin, currency.coins) == total
    or any at in 0..text.size { halves_come_to(text[..at], text[at..], currency, total) }
}

spec fn halves_come_to(first: [u8], rest: [u8], currency: Currency, total: Int) -> Bool {
  count_in_words(first, currency.unit, currency.units) is some(units)
    and rest.strip_prefix(" and ") is some(second)
    and count_in_words(second, currency.coin, currency.coins) is some(coins)
    and units * 100 + coins == total
}

// Splits "thirty (30)" into its words and its figures.
spec fn words_and_figures(text: [u8]) -> ([u8], [u8])? {
  at = try text.find_last('(')
  (try text[..at].strip_suffix(" "), try text[at + 1..].strip_suffix(")"))
}

// Whether the words and the figures, each read by itself, both give this number.
pub spec fn states_number(text: [u8], number: Int) -> Bool {
  words_and_figures(text) is some((words, figures))
    and numerals.value_of(words) == number
    and value_of_figures(figures) == number
}

// The same for an amount in hundredths. Both have to name the currency.
pub spec fn states_money(text: [u8], currency: Currency, total: Int) -> Bool {
  words_and_figures(text) is some((words, figures))
    and words_come_to(words, currency, total)
    and figures.starts_with(currency.symbol)
    and coins_in_figures(figures, currency) == total
}

pub spec fn is_wording_for(text: [u8], currency: Currency, total: Int, is_in_words: Bool) -> Bool {
  if is_in_words { return states_money(text, currency, total) }
  text.starts_with(currency.symbol) and coins_in_figures(text, currency) == total
}

// Commas have to be between thousands, so that a European "12,50" isn't taken for 1,250.
pub fn read_number(typed: Str) -> Whole? {
  claim match value_of_figures(typed) {
    some(number) if not typed.has(',') or typed == decimal_with_commas(number) => result == number
    else => result is none
  }

  proof replacing_drops_commas(typed)
  number = try typed.replace(",", "").parse_digits(10)
  if typed.has(',') and typed != number.with_commas() { return none }
  number
}

// Reads "1200", "1,200.5" or "$1,200.50". It never rounds.
pub fn read_money(typed: Str, currency: Currency) -> Money? {
  claim if result is some(money) {
    money.currency == currency
      and coins_in_figures(typed, currency) == money.units * 100 + money.coins
  }

  (units, coins) = try read_decimal(typed.trim_prefix(currency.symbol))
  Money { currency, units, coins }
}

// Reads a number with up to two decimals, as its whole part and its hundredths.
pub fn read_decimal(typed: Str) -> (Whole, Coins)? {
  claim if result is some((whole, hundredths)) {
    hundredths_in_figures(typed) == whole * 100 + hundredths
  }

  (before, after) = typed.cut('.')
  digits = after else "00"
  if digits.size is not 1..=2 { return none }
  fraction = try Coins.of(try digits.pad_end(2, '0').parse_digits(10))
  prove if after is some(written) {
    written.parse_digits(10) is some(value)
      and fraction == if written.size == 1 { value * 10 } else { value }
  } else {
    fraction == 0
  }

  (try read_number(before), fraction)
}

// Returns "thirty (30)". Words are only ever written along with their own figures, so that no
// template can pair the words for one answer with the figures for another.
pub fn number_in_words(number: Whole) -> Text {
  claim states_number(result, number)

  proof figures_read_back(number)
  "{numerals.spell(number)} ({number.with_commas()})"
}

pub fn Money.in_figures(self) -> Text {
  claim result.starts_with(@currency.symbol) and not result.has('(')
  claim coins_in_figures(result, @currency) == @units * 100 + @coins

  proof figures_read_back(@units)
  proof cut_join(decimal_with_commas(@units), '.', zero_padded(@coins, 2))
  "{@currency.symbol}{@units.with_commas()}.{@coins.zero_pad(2)}"
}

// Returns "twelve dollars and five cents ($12.05)".
pub fn Money.in_words(self) -> Text {
  claim states_money(result, @currency, @units * 100 + @coins)

  units = counted(@units, @currency.unit, @currency.units)
  coins = counted(@coins, @currency.coin, @currency.coins)
  proof halves_read_back(units, coins, self)
  words = if @coins == 0 { units } else if @units == 0 { coins } else { "{units} and {coins}" }
  "{words} ({@in_figures()})"
}

fn counted(count: Whole, one: Str, several: Str) -> Text {
  proved require not one.has(' ') and not several.has(' ')
  claim count_in_words(result, one, several) == count

  "{numerals.spell(count)} {if count == 1 { one } else { several }}"
}
