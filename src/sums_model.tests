// Generated templates with worked-out amounts and schedules, and a plain model of what each one
// asks, marks and says. It works every amount out afresh, and counts off the days or months.
import ./answers { Answers }
import ./model { Check, Office }

// Line n is named "an". It may use the lines after it, which are declared in either order.
pub data Sheet { lines: Lines, is_reversed: Bool, marks: Marks }
pub type Lines = List<Line> where 1 <= it.size <= 4
pub data Line { first: Term, rest: Entries }
pub type Entries = List<Entry> where it.size <= 3
pub data Entry { outer: Check?, inner: Check?, is_minus: Bool, term: Term }
pub data Term { scale: Scale, base: Base }
pub type Scale = whole | share | an_eighth | hours | twice
pub type Base = fee | tip | five_cents | line(u8)

// Each is a paragraph. It shows a line's amount, or a schedule for it.
pub type Marks = List<Mark> where 1 <= it.size <= 3
pub data Mark { check: Check?, line: u8, schedule: Schedule? }
pub data Schedule { interval: Interval, is_count_asked: Bool, is_round: Bool }
pub type Interval = weekly | monthly | quarterly

// What has been answered. A question is left empty if its position is `skipped`.
pub data Replies {
  office: Office,
  fee: u16,
  tip: u8,
  share: u16,
  hours: u8,
  count: u8,
  first: u8,
  skipped: u8,
}

const first_days = [(2027, 1, 31), (2027, 11, 30), (2028, 2, 29), (2099, 12, 29), (9999, 10, 1)]

const months =
  "January February March April May June July August September October November December"

// Amounts and percentages are in hundredths, and a date is its position in `first_days`.
fn Replies.number(self, name: Str) -> Int? {
  if ["fee", "tip", "share", "hours", "count", "first"].find(name) == Int(@skipped) % 16 {
    return none
  }

  match name {
    "fee" => Int(@fee)
    "tip" => Int(@tip)
    "share" => Int(@share) * 625 % 10_001
    "hours" => Int(@hours) % 4
    "count" => [3, 1, 2, 7, 13, 0, 361][Int(@count) % 7]
    else => Int(@first) % first_days.size
  }
}

fn two_places(hundredths: Int) -> Text {
  "{(hundredths / 100).with_commas()}.{(hundredths % 100).zero_pad(2)}"
}

pub fn Replies.answers(self) -> Answers {
  var given = @office.answers()
  for name in ["fee", "tip", "share"] {
    given.typed[name] = @number(name).map(n => two_places(n)) else ""
  }

  for name in ["hours", "count"] { given.typed[name] = @number(name).map(n => "{n}") else "" }
  if @number("first") is some(at) {
    (year, month, day) = first_days[at]
    given.typed["first"] = "{year}-{month.zero_pad(2)}-{day.zero_pad(2)}"
  }

  given.typed["a0"] = "9,000"
  given
}

// The line that a term of line `from` uses, if there's any left for it.
fn Sheet.target(self, base: Base, from: Int) -> Int? {
  if base is :line(pick) and from + 1 < @lines.size {
    from + 1 + Int(pick) % (@lines.size - from - 1)
  } else {
    none
  }
}

fn Sheet.base_name(self, base: Base, from: Int) -> Text {
  if @target(base, from) is some(at) { return "a{at}" }
  if base is :five_cents { "$0.05" } else if base is :tip { "tip" } else { "fee" }
}

fn Line.entries(self) -> List<Entry> {
  [Entry { outer: none, inner: none, is_minus: false, term: @first }] + @rest
}

fn within(check: Check?, text: Str) -> Text {
  if check is some(condition) { "[if {condition.written}: {text}]" } else { text }
}

pub fn Sheet.text(self) -> Text {
  var declared = List<Text>()
  for at, line in @lines {
    var text = "? a{at} ="
    for place, entry in line.entries() {
      sign = if place == 0 { "" } else if entry.is_minus { "- " } else { "+ " }
      scale = ["", "share of ", "12.5% of ", "hours x ", "2 x "][Int(entry.term.scale)]
      term = "{sign}{scale}{@base_name(entry.term.base, at)}"
      text += " " + within(entry.outer, within(entry.inner, term))
    }

    declared.push(text)
  }

  if @is_reversed { declared.reverse() }
  paragraphs = @marks.map(mark => {
    plan = mark.schedule.map(schedule => {
      count = if schedule.is_count_asked { "count" } else { "4" }
      " in {count}{if schedule.is_round { " round" } else { "" }} {schedule.interval.name} payments from first"
    })

    within(mark.check, "\{a{Int(mark.line) % @lines.size}{plan else ""}}")
  })

  """
    ? rush yes/no R?
    ? pay fixed/hourly/daily P?
    ? client parties C?
    ? fee dollars F?
    ? tip dollars T?
    ? share percent S?
    ? hours number H?
    ? count number N?
    ? first date D?

    {paragraphs.join("\n\n")}
    {declared.join("\n")}
    """
}

// What working something out comes across: the questions in order, and those that get marked.
pub data Trace { asked: List<Text> = [], marked: List<Text> = [] }

fn Trace.add(edit self, other: Trace) {
  @asked += other.asked
  @marked += other.marked
}

fn Trace.ask(edit self, name: Str, replies: Replies) -> Int? {
  @asked.push(name)
  replies.number(name)
}

fn Trace.passes(edit self, check: Check?, replies: Replies) -> Bool? {
  condition = check else return true
  @asked.push(condition.question)
  replies.office.passes(condition)
}

fn Sheet.amount(self, at: Int, replies: Replies, edit outer: Trace) -> Int? {
  var trace = Trace {}, sum = 0, is_known = true
  for entry in @lines[at].entries() {
    var is_in = trace.passes(entry.outer, replies)
    if is_in == true { is_in = trace.passes(entry.inner, replies) }
    if is_in is none { is_known = false }
    if is_in != true { continue }

    factor: Int? = match entry.term.scale {
      :whole => 10_000
      :share => trace.ask("share", replies)
      :an_eighth => 1250
      :hours => trace.ask("hours", replies).map(hours => hours * 10_000)
      :twice => 20_000
    }

    base: Int? = if @target(entry.term.base, at) is some(used) {
      @amount(used, replies, edit trace)
    } else if entry.term.base is :five_cents {
      5
    } else {
      trace.ask(@base_name(entry.term.base, at), replies)
    }

    if (factor, base) is (some(times), some(coins)) {
      rounded = (2 * times * coins / 10_000 + 1) / 2
      sum += if entry.is_minus { -rounded } else { rounded }
    } else {
      is_known = false
    }
  }

  if is_known and sum < 0 { trace.marked += trace.asked }
  outer.add(trace)
  if is_known and sum >= 0 { sum } else { none }
}

fn last_day(year: Int, month: Int) -> Int {
  is_leap = year % 4 == 0 and (year % 100 != 0 or year % 400 == 0)
  [31, if is_leap { 29 } else { 28 }, 31, 30, 31, 30, 31, 31, 30, 31, 30, 31][month - 1]
}

// Returns none if it's after 9999.
fn due(first: Int, interval: Interval, steps: Int) -> Text? {
  var (year, month, day) = first_days[first]
  for _ in 0..steps * [7, 1, 3][Int(interval)] {
    if interval is :weekly and day < last_day(year, month) {
      day += 1
      continue
    }

    if interval is :weekly { day = 1 }
    (year, month) = if month == 12 { (year + 1, 1) } else { (year, month + 1) }
  }

  if year > 9999 { return none }
  "{months.words().list()[month - 1]} {min(day, last_day(year, month))}, {year}"
}

fn Sheet.says(self, mark: Mark, replies: Replies, edit trace: Trace) -> Text? {
  amount = @amount(Int(mark.line) % @lines.size, replies, edit trace)
  schedule = mark.schedule else return "${two_places(try amount)}"
  wanted: Int? = if schedule.is_count_asked { trace.ask("count", replies) } else { 4 }
  first = trace.ask("first", replies)
  count = try wanted
  if count < 1 or count > 360 {
    trace.marked.push("count")
    return none
  }

  // Spare cents or dollars go one each to the earliest, and what's still left goes to the first.
  step = if schedule.is_round { 100 } else { 1 }
  var shares = List.filled(count, (amount else 0) / (step * count) * step)
  for at in 0..((amount else 0) - shares.sum()) / step { shares[at] += step }
  shares[0] += (amount else 0) - shares.sum()
  if (amount is not none and shares.has(0))
      or (first is some(day) and due(day, schedule.interval, count - 1) is none) {
    trace.marked += trace.asked
    return none
  }

  var text = ""
  for at, share in shares {
    date = try due(try first, schedule.interval, at)
    text += "Payment {at + 1} of {count}: ${two_places(share)}, due {date}\n"
  }

  "{text}Total: ${two_places(try amount)}"
}

// There's a trace for each paragraph. `text` is none if the agreement isn't ready.
pub data Expected { traces: List<Trace>, text: Text? }

pub fn Sheet.expected(self, replies: Replies) -> Expected {
  var traces = List<Trace>(), paragraphs = List<Text>(), is_ready = true
  for mark in @marks {
    var trace = Trace {}, inner = Trace {}
    is_in = trace.passes(mark.check, replies)
    if is_in is none { is_ready = false }
    if is_in == true {
      if @says(mark, replies, edit inner) is some(text) {
        paragraphs.push(text)
      } else {
        is_ready = false
      }
    }

    trace.add(inner)
    traces.push(trace)
  }

  Expected { traces, text: if is_ready { paragraphs.join("\n\n") + "\n" } else { none } }
}

// Whether some line is below zero with no question to blame.
pub fn Sheet.is_refused(self, replies: Replies) -> Bool {
  List.filled_by(@lines.size, at => at).any(at => {
    var trace = Trace {}
    @amount(at, replies, edit trace) is none and trace.asked.is_empty()
  })
}
