// Percentages: reading what the user typed, and writing it in figures and words.
import ./amounts
import ./numerals

// In hundredths of a percent, so 12.5% is 1,250.
pub type Percent = Int where 0 <= it <= 10_000

// Reads "12.5" or "12.50%". It never rounds.
pub fn read(typed: Str) -> Percent? {
  claim if result is some(percent) {
    amounts.hundredths_in_figures(typed.strip_suffix("%") else typed) == percent
  }

  (whole, hundredths) = try amounts.read_decimal(typed.trim_suffix("%"))
  if whole > 100 { return none }
  Percent.of(whole * 100 + hundredths)
}

// Returns "12.5%".
pub fn in_figures(percent: Percent) -> Text {
  digits = decimals(percent).map(digit => "{digit}").join("")
  if digits.is_empty() { "{percent / 100}%" } else { "{percent / 100}.{digits}%" }
}

// Returns "twelve point five percent (12.5%)".
pub fn in_words(percent: Percent) -> Text {
  whole = numerals.spell(percent / 100)
  digits = decimals(percent).map(digit => numerals.spell(digit)).join(" ")
  words = if digits.is_empty() { whole } else { "{whole} point {digits}" }
  "{words} percent ({in_figures(percent)})"
}

// The digits after the point, without trailing zeros.
fn decimals(percent: Percent) -> List<numerals.Whole> {
  match (percent / 10 % 10, percent % 10) {
    (0, 0) => []
    (tenths, 0) => [tenths]
    (tenths, hundredths) => [tenths, hundredths]
  }
}
