// Lemmas for the claim that no two clauses have the same printed number.
part of numbering

proof fn printed_splits(number: [Int]) {
  decreases number.size
  claim printed(number).is_empty() == number.is_empty()
  claim if not number.is_empty() {
    printed(number).parts('.') == number.map(part => signed_decimal(part))
  }

  if number.last() is some(last) {
    earlier = number[..number.size - 1]
    printed_splits(earlier)
  }
}

proof fn printed_differently(a: [Int], b: [Int]) {
  claim if printed(a) == printed(b) { a == b }

  printed_splits(a)
  printed_splits(b)
}

// Whether `a` comes anywhere before `b` in a table of contents.
spec fn precedes(a: [Int], b: [Int]) -> Bool {
  decreases a.size

  if b.is_empty() { return false }
  a.is_empty() or a[0] < b[0] or (a[0] == b[0] and precedes(a[1..], b[1..]))
}

proof fn never_precedes_itself(a: [Int]) { claim not precedes(a, a) }

proof fn precedes_the_next(a: [Int], previous: [Int], number: [Int]) {
  decreases previous.size
  require a == previous or precedes(a, previous), follows(previous, number)
  claim precedes(a, number)

  if not a.is_empty() and number.size > 1 and a[0] == previous[0] {
    precedes_the_next(a[1..], previous[1..], number[1..])
  }
}

proof fn precedes_the_latest(numbers: [Number], at: Int) {
  decreases numbers.size
  require is_consecutive(numbers), 0 <= at < numbers.size, not numbers[at].is_empty()
  claim numbers[at] == latest(numbers) or precedes(numbers[at], latest(numbers))

  last = numbers.size - 1
  if at < last {
    precedes_the_latest(numbers[..last], at)
    if not numbers[last].is_empty() {
      precedes_the_next(numbers[at], latest(numbers[..last]), numbers[last])
    }
  }
}

pub proof fn all_labels_differ(numbers: [Number]) {
  require is_consecutive(numbers)
  claim every later in 0..numbers.size {
    every earlier in 0..later {
      numbers[earlier].is_empty() or printed(numbers[earlier]) != printed(numbers[later])
    }
  } by {
    labels_differ(numbers, earlier, later)
  }
}

proof fn labels_differ(numbers: [Number], earlier: Int, later: Int) {
  require is_consecutive(numbers), 0 <= earlier < later < numbers.size
  claim numbers[earlier].is_empty() or printed(numbers[earlier]) != printed(numbers[later])

  printed_differently(numbers[earlier], numbers[later])
  if not numbers[earlier].is_empty() and not numbers[later].is_empty() {
    precedes_the_latest(numbers[..later], earlier)
    precedes_the_next(numbers[earlier], latest(numbers[..later]), numbers[later])
    never_precedes_itself(numbers[later])
  }
}
