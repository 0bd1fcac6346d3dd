import ./readers

expect spell(0) == "zero"
expect spell(13) == "thirteen"
expect spell(40) == "forty"
expect spell(121) == "one hundred twenty-one"
expect spell(20_001) == "twenty thousand one"
expect spell(1_000_000) == "one million"
expect spell(3_000_099_000) == "three billion ninety-nine thousand"

test "every number below 20,000 reads back from its words" {
  for number in 0..20_000 { expect readers.number_in(spell(number)) == number }
}

test "any number reads back from its words" (number: Whole) {
  expect readers.number_in(spell(number)) == number
}

expect readers.number_in(spell(Int.max_value())) == Int.max_value()

// Reading back would also accept "ten ten" for twenty, so this says just how each group is written.
test "a group is its hundreds, and then its tens and ones with a hyphen between them" {
  for number in 1..1000 {
    (hundreds, rest, ones) = (number / 100, number % 100, number % 10)
    if number < 20 or (number < 100 and ones == 0) {
      expect all_words().has(spell(number))
      continue
    }

    expect spell(number)
      == if hundreds > 0 {
        "{spell(hundreds)} hundred{if rest > 0 { " {spell(rest)}" } else { "" }}"
      } else {
        "{spell(rest - ones)}-{spell(ones)}"
      }
  }
}
