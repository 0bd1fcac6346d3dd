// Clause numbers.
part proofs/numbering

// Clause 3.2 is [3, 2]. An empty list stands for no number.
pub type Number = List<Int>

// Whether `number` comes straight after `previous`: it's either the first subclause of that one, or
// the next clause at that level or an outer one.
pub spec fn follows(previous: [Int], number: [Int]) -> Bool {
  if number.is_empty() or number.size > previous.size + 1 { return false }
  level = number.size - 1
  number[..level] == previous[..level]
    and number[level] == if level == previous.size { 1 } else { previous[level] + 1 }
}

// The last number that's been given out, or an empty one if none has.
pub spec fn latest(numbers: [Number]) -> [Int] {
  last = numbers.last() else return []
  if last.is_empty() { latest(numbers[..numbers.size - 1]) } else { last }
}

// The numbers start at 1, and none is skipped.
pub spec fn is_consecutive(numbers: [Number]) -> Bool {
  every at, number in numbers { number.is_empty() or follows(latest(numbers[..at]), number) }
}

fn next(previous: Number, depth: Size) -> Number {
  proved require 1 <= depth <= previous.size + 1
  claim result.size == depth and follows(previous, result)

  var number = copy previous[..depth - 1]
  number.push(if depth > previous.size { 1 } else { previous[depth - 1] + 1 })
  number
}

pub spec fn last_depth(depths: [Size]) -> Int {
  claim result >= 0

  last = depths.last() else return 0
  if last == 0 { last_depth(depths[..depths.size - 1]) } else { last }
}

// Numbers a document's paragraphs. A depth is 1 for a clause, 2 for a subclause and so on, or 0 for
// a paragraph that takes no number. A subclause has to be inside a clause.
pub fn assign(depths: [Size]) -> List<Number> {
  proved require every at, depth in depths { depth <= last_depth(depths[..at]) + 1 }
  claim result.size == depths.size
  claim every at, number in result { number.size == depths[at] }
  claim is_consecutive(result)

  var numbers = List<Number>(), previous: Number = []
  for at, depth in depths {
    invariant previous == latest(numbers) and previous.size == last_depth(depths[..at])

    if depth == 0 {
      numbers.push([])
    } else {
      previous = next(previous, depth)
      numbers.push(previous)
    }
  }

  numbers
}

// Clause [3, 2] is printed as "3.2".
pub spec fn printed(number: [Int]) -> [u8] { number.map(part => signed_decimal(part)).join(".") }

pub fn label(number: Number) -> Text {
  claim result == printed(number)

  number.map(part => "{part}").join(".")
}

test "clauses and subclauses are counted separately" {
  expect assign([0, 1, 2, 0, 2, 3, 1, 2]).map(number => label(number))
    == ["", "1", "1.1", "", "1.2", "1.2.1", "2", "2.1"]
}

test "no two clauses have the same label" (steps: List<u8>) {
  var depths = List<Size>()
  for step in steps { depths.push(1 + Int(step) % ((depths.last() else 0) + 1)) }
  expect Set.of(assign(depths).map(number => label(number))).size == depths.size
}
