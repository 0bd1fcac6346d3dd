// Dates as people type them, and as an agreement writes them.
import time { Date }

const months: [Str; 12] = [
  "January", "February", "March", "April", "May", "June", "July", "August", "September", "October",
  "November", "December",
]

// An earlier year, such as 0027, is a slip, and its century would be a guess.
const first_year = 1000

// Reads "2027-03-01", "March 1, 2027" or "1 Mar 2027". It refuses "3/1/27", which people read in
// different ways.
pub fn read(typed: Str) -> Date? {
  claim if result is some(date) { 1000 <= date.year <= 9999 }

  spaced = typed.replace(",", " ")
  found = try match spaced.words().list() {
    [iso] => Date.parse(iso)
    [first, second, year] => of_words(year, first, second) else of_words(year, second, first)
    else => none
  }

  if found.year >= first_year { found } else { none }
}

fn of_words(year: Str, month: Str, day: Str) -> Date? {
  if year.size != 4 or month.size < 3 { return none }
  index = try months.find_where(name => name.lower_ascii().starts_with(month.lower_ascii()))
  Date.of(try year.parse_digits(10), index + 1, try day.parse_digits(10))
}

pub fn write(date: Date) -> Text { "{months[date.month - 1]} {date.day}, {date.year}" }

test "each way of typing a date gives the same one" {
  typed = each("2027-03-01", "March 1, 2027", "1 mar 2027", "MAR 01 2027")
  expect read(typed).map(date => write(date)) == "March 1, 2027"
}

test "a date that's unclear or impossible is refused" {
  expect read(each("", "3/1/27", "1 3 2027", "1 Ma 2027", "1 March 27", "2027-02-29")) is none
}

test "every year is written with the four digits that were typed, or refused if the first is 0" {
  form = each("YEAR-03-01", "March 1, YEAR", "1 Mar YEAR")
  for year in 0..=9999 {
    digits = year.zero_pad(4)
    expected: Text? = if digits.starts_with("0") { none } else { "March 1, {digits}" }
    expect read(form.replace("YEAR", digits)).map(date => write(date)) == expected
  }
}
