// Whole numbers in English words.

pub type Whole = Int where it >= 0

// A word is spelled as its case is named.
type Word =
  | zero
  | one
  | two
  | three
  | four
  | five
  | six
  | seven
  | eight
  | nine
  | ten
  | eleven
  | twelve
  | thirteen
  | fourteen
  | fifteen
  | sixteen
  | seventeen
  | eighteen
  | nineteen
  | twenty
  | thirty
  | forty
  | fifty
  | sixty
  | seventy
  | eighty
  | ninety
  | hundred
  | thousand
  | million
  | billion
  | trillion
  | quadrillion
  | quintillion

const under_twenty: [Word; 20] = [
  :zero,
  :one,
  :two,
  :three,
  :four,
  :five,
  :six,
  :seven,
  :eight,
  :nine,
  :ten,
  :eleven,
  :twelve,
  :thirteen,
  :fourteen,
  :fifteen,
  :sixteen,
  :seventeen,
  :eighteen,
  :nineteen,
]

const tens: [Word; 8] = [:twenty, :thirty, :forty, :fifty, :sixty, :seventy, :eighty, :ninety]

// What each word means to a reader. Only claims use this, so it checks the tables above.
spec fn meaning(word: Word) -> Int {
  match word {
    :zero => 0
    :one => 1
    :two => 2
    :three => 3
    :four => 4
    :five => 5
    :six => 6
    :seven => 7
    :eight => 8
    :nine => 9
    :ten => 10
    :eleven => 11
    :twelve => 12
    :thirteen => 13
    :fourteen => 14
    :fifteen => 15
    :sixteen => 16
    :seventeen => 17
    :eighteen => 18
    :nineteen => 19
    :twenty => 20
    :thirty => 30
    :forty => 40
    :fifty => 50
    :sixty => 60
    :seventy => 70
    :eighty => 80
    :ninety => 90
    :hundred => 100
    :thousand => 1_000
    :million => 1_000_000
    :billion => 1_000_000_000
    :trillion => 1_000_000_000_000
    :quadrillion => 1_000_000_000_000_000
    :quintillion => 1_000_000_000_000_000_000
  }
}

// The value of the words since the last "thousand", "million" or the like.
spec fn open_group(words: [Word]) -> Int {
  last = words.last() else return 0
  before = open_group(words[..words.size - 1])
  if meaning(last) > 100 {
    0
  } else if last is :hundred {
    before * 100
  } else {
    before + meaning(last)
  }
}

// The value of the words up to and including the last "thousand", "million" or the like.
spec fn closed_groups(words: [Word]) -> Int {
  last = words.last() else return 0
  before = words[..words.size - 1]
  closed_groups(before) + if meaning(last) > 100 { open_group(before) * meaning(last) } else { 0 }
}

// Adds the words for a group of three digits, which are none for 0.
fn add_group(edit words: List<Word>, group: Int) {
  require 0 <= group < 1000
  proved require open_group(words) == 0
  claim open_group(words) == group and closed_groups(words) == closed_groups(old words)

  if group >= 100 {
    words.push(under_twenty[group / 100])
    words.push(:hundred)
  }

  var rest = group % 100
  if rest >= 20 {
    words.push(tens[rest / 10 - 2])
    rest %= 10
  }

  if rest > 0 { words.push(under_twenty[rest]) }
}

// Adds the words for a group and its scale, as in "forty thousand", unless the group is 0.
fn add_scaled(edit words: List<Word>, group: Int, scale: Word) {
  require 0 <= group < 1000
  proved require open_group(words) == 0 and meaning(scale) > 100
  claim open_group(words) == 0
  claim closed_groups(words) == closed_groups(old words) + group * meaning(scale)

  if group == 0 { return }
  add_group(edit words, group)
  words.push(scale)
}

fn words_for(number: Whole) -> List<Word> {
  // Someone who reads the words gets the number back.
  claim closed_groups(result) + open_group(result) == number
  claim not result.is_empty()

  if number == 0 { return [:zero] }
  var words = List<Word>()
  add_scaled(edit words, number / 1_000_000_000_000_000_000, :quintillion)
  add_scaled(edit words, number / 1_000_000_000_000_000 % 1000, :quadrillion)
  add_scaled(edit words, number / 1_000_000_000_000 % 1000, :trillion)
  add_scaled(edit words, number / 1_000_000_000 % 1000, :billion)
  add_scaled(edit words, number / 1_000_000 % 1000, :million)
  add_scaled(edit words, number / 1000 % 1000, :thousand)
  add_group(edit words, number % 1000)
  words
}

spec fn is_separator(byte: u8) -> Bool { byte is ' ' | '-' }

spec fn word_named(text: [u8]) -> Word? { Word.all.first_where(word => word.name == text) }

// Splits the text at its spaces and hyphens. Returns none if any part isn't a number word.
spec fn words_in(text: [u8]) -> List<Word>? {
  decreases text.size

  at = text.find_last_where(byte => is_separator(byte)) else return [try word_named(text)]
  (try words_in(text[..at])) + [try word_named(text[at + 1..])]
}

// The number that someone gets by reading the text.
pub spec fn value_of(text: [u8]) -> Int? {
  words = try words_in(text)
  closed_groups(words) + open_group(words)
}

proof fn name_reads_back(word: Word) {
  claim word_named(word.name) == word
  claim every byte in word.name.bytes { not is_separator(byte) }
}

proof fn reads_one_more(text: [u8], separator: u8, word: Word) {
  require is_separator(separator)
  claim if words_in(text) is some(words) {
    words_in(text + [separator] + word.name) == words + [word]
  }

  name_reads_back(word)
}

// Returns words such as "one hundred twenty-one".
pub fn spell(number: Whole) -> Text {
  claim value_of(result) == number

  words = words_for(number)
  var text = ""
  for at, word in words {
    invariant if at == 0 { text.is_empty() } else { words_in(text) == words[..at] }

    // The word reads back by itself, and after either separator.
    proof {
      name_reads_back(word)
      reads_one_more(text, ' ', word)
      reads_one_more(text, '-', word)
    }

    if at > 0 {
      text.add(if tens.has(words[at - 1]) and under_twenty.has(word) { "-" } else { " " })
    }

    text.add(word.name)
  }

  text
}

pub fn all_words() -> List<Text> { Word.all.map(word => Text(word.name)) }
