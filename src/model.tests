// Generated templates that mix the marks, and a plain model of what each one asks and says. The
// proofs start from a template that has been read, and this starts from its text.
import ./answers { Answers }
import ./grammar { Party }

pub type Entries = List<Entry> where it.size <= 8
pub data Entry { role: Role, check: Check?, marks: Marks }
pub type Marks = List<Mark> where it.size <= 8
pub type Role = title | clause | subclause | paragraph
pub type Mark = word | open(Check) | close | fee | pay | names | their | verb | reference(u8)

pub table Check | written: Str        | question: Str {
  rush          | "rush"              | "rush"
  not_rush      | "not rush"          | "rush"
  fixed         | "pay is fixed"      | "pay"
  not_hourly    | "pay is not hourly" | "pay"
  several       | "client is several" | "client"
  one           | "client is one"     | "client"
}

// What has been answered.
pub data Office { is_rush: Bool?, pay: Pay?, clients: Clients?, has_fee: Bool }
pub type Pay = fixed | hourly | daily
pub type Clients = ann | ann_with_pronoun | two

pub fn Office.answers(self) -> Answers {
  var given = Answers {}
  if @is_rush is some(is_rush) {
    given.typed["rush"] = if is_rush { "yes" } else { "no" }
  }

  if @pay is some(pay) { given.typed["pay"] = pay.name }
  if @has_fee { given.typed["fee"] = "21" }
  given.parties["client"] = match @clients {
    none => []
    some(:ann) => [Party { name: "Ann" }]
    some(:ann_with_pronoun) => [Party { name: "Ann", pronoun: :she }]
    some(:two) => [Party { name: "Ann", pronoun: :she }, Party { name: "Bo" }]
  }

  given
}

pub fn Office.passes(self, check: Check) -> Bool? {
  match check {
    :rush => @is_rush
    :not_rush => not (try @is_rush)
    :fixed => (try @pay) == :fixed
    :not_hourly => (try @pay) != :hourly
    :several => (try @clients) == :two
    :one => (try @clients) != :two
  }
}

// A block. A depth is 0 for a title or a paragraph, and the marks' phrases are all closed.
data Line { is_heading: Bool, depth: Size, check: Check?, marks: List<Mark> }

// The last is always a clause, so that there's something to refer to.
fn lines_of(entries: [Entry]) -> List<Line> {
  var lines = List<Line>(), depth: Size = 0
  for entry in entries + [Entry { role: :clause, check: none, marks: [] }] {
    var marks = List<Mark>(), open = 0
    for mark in entry.marks {
      if mark is :close and open == 0 { continue }
      if mark is :open(_) { open += 1 } else if mark is :close { open -= 1 }
      marks.push(mark)
    }

    marks += List.filled(open, Mark.close)
    if entry.role is :paragraph {
      lines.push(Line { is_heading: false, depth: 0, check: none, marks })
      continue
    }

    depth = match entry.role {
      :title => 0
      :clause => max(depth - 1, 1)
      else => depth + 1
    }

    lines.push(Line { is_heading: true, depth, check: entry.check, marks: marks + [Mark.word] })
  }

  lines
}

fn target_of(pick: u8, lines: [Line]) -> Size {
  clauses = List.filled_by(lines.size, at => at).filter(at => lines[at].depth > 0)
  clauses[Int(pick) % clauses.size]
}

pub fn template_text(entries: [Entry]) -> Text {
  var text =
    "? rush yes/no R?\n? pay fixed/hourly/daily P?\n? client parties C?\n? fee dollars F?\n"
  lines = lines_of(entries)
  for at, line in lines {
    text += "\n"
    if line.is_heading {
      text += if line.depth == 0 { "=" } else { "#".repeat(line.depth) }
    }

    for mark in line.marks {
      text += " " + match mark {
        :word => "w{at}"
        :open(check) => "[if {check.written}:"
        :close => "]"
        :fee => `{fee in words}`
        :pay => `{pay}`
        :names => `{client}`
        :their => `{client their}`
        :verb => `{client: is|are}`
        :reference(pick) => "\{#c{target_of(pick, lines)}}"
      }
    }

    if line.depth > 0 { text += " \{#c{at}}" }
    if line.check is some(check) { text += " [if {check.written}]" }
    text += "\n"
  }

  text
}

// `asked` is in order, and has "pronoun" for a sole client's. `text` is none if it isn't ready.
pub data Expected { asked: List<Text>, text: Text? }

// Returns each line's number, which is empty if it has none, or none if the line is left out.
fn labels_of(lines: [Line], office: Office) -> List<Text?> {
  var labels = List<Text?>()
  for at, line in lines {
    parent = parent_of(lines, at)
    outer: Text? = if parent is some(up) { labels[up] } else { "" }
    is_in = line.check.map(check => office.passes(check) == true) else true
    var position = 1
    for before in 0..at {
      is_sibling = lines[before].depth == line.depth and parent_of(lines, before) == parent
      if is_sibling and labels[before] is not none { position += 1 }
    }

    labels.push(match outer {
      some(_) if is_in and line.depth == 0 => ""
      some(_) if is_in and line.depth == 1 => "{position}"
      some(start) if is_in => "{start}.{position}"
      else => none
    })
  }

  labels
}

fn parent_of(lines: [Line], at: Size) -> Size? {
  if not lines[at].is_heading { return lines[..at].find_last_where(line => line.is_heading) }
  if lines[at].depth <= 1 { return none }
  lines[..at].find_last_where(line => line.depth == lines[at].depth - 1)
}

pub fn expected(entries: [Entry], office: Office) -> Expected {
  lines = lines_of(entries)
  labels = labels_of(lines, office)
  var asked = List<Text>(), paragraphs = List<Text>(), is_ready = true
  for at, line in lines {
    if parent_of(lines, at) is some(up) and labels[up] is none { continue }
    if line.check is some(check) {
      asked.push_unique(check.question)
      if office.passes(check) is none { is_ready = false }
    }

    label = labels[at] else continue
    var words = List<Text>(), phrases = List<Bool>()
    if line.depth > 0 {
      words.push(if line.depth == 1 { "{label}." } else { label })
    }

    for place, mark in line.marks {
      is_in = phrases.all(holds => holds)
      if mark is :open(check) {
        // A phrase with nothing in it needs no answer.
        if is_in and line.marks[place + 1] is not :close {
          asked.push_unique(check.question)
          if office.passes(check) is none { is_ready = false }
        }

        phrases.push(office.passes(check) == true)
      } else if mark is :close {
        _ = phrases.pop()
      } else if is_in {
        for question in needs(mark, office) { asked.push_unique(question) }
        said = if mark is :reference(pick) {
          labels[target_of(pick, lines)]
        } else {
          says(mark, at, office)
        }

        if said is some(word) { words.push(word) } else { is_ready = false }
      }
    }

    if not words.is_empty() { paragraphs.push(words.join(" ")) }
  }

  Expected { asked, text: if is_ready { paragraphs.join("\n\n") + "\n" } else { none } }
}

fn needs(mark: Mark, office: Office) -> List<Text> {
  match mark {
    :fee => ["fee"]
    :pay => ["pay"]
    :their if office.clients is some(:ann | :ann_with_pronoun) => ["client", "pronoun"]
    :names | :their | :verb => ["client"]
    else => []
  }
}

fn says(mark: Mark, at: Size, office: Office) -> Text? {
  match (mark, office.clients) {
    (:word, _) => "w{at}"
    (:fee, _) if office.has_fee => "twenty-one dollars ($21.00)"
    (:pay, _) => Text((try office.pay).name)
    (:names, some(clients)) => if clients is :two { "Ann and Bo" } else { "Ann" }
    (:verb, some(clients)) => if clients is :two { "are" } else { "is" }
    (:their, some(:two)) => "their"
    (:their, some(:ann_with_pronoun)) => "her"
    else => none
  }
}
