// Reads finished text as a person would, with none of the program's code.

const small = "zero one two three four five six seven eight nine ten eleven twelve thirteen fourteen fifteen sixteen seventeen eighteen nineteen"
const tens = "twenty thirty forty fifty sixty seventy eighty ninety"
const scales = "thousand million billion trillion quadrillion quintillion"

fn position(words: Str, word: Str) -> Int? { words.words().list().find(word) }

pub fn number_in(words: Str) -> Int {
  var total = 0, group = 0
  for word in words.replace("-", " ").split(' ') {
    if position(small, word) is some(at) {
      group += at
    } else if position(tens, word) is some(at) {
      group += 20 + 10 * at
    } else if word == "hundred" {
      group *= 100
    } else {
      total += group * 1000.pow(1 + (position(scales, word) else panic("{word} isn't a number")))
      group = 0
    }
  }

  total + group
}
