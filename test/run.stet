// Types into the built program, PROGRAM, on a terminal of its own, and checks what it draws.
import exec
import io
import net
import settings
import tasks
import extra/tui

// Plays the program's output on `screen`, which is a terminal emulator, until that shows `text`.
fn wait_for(terminal: net.Conn, edit screen: tui.Pane, text: Str) {
  while not screen.frame(0).text().contains(text) {
    output = tasks.limit_waits(10s, () => terminal.next()) catch _ { none }
    _ = screen.push(output else panic("it didn't show {text}, but {screen.frame(0).text()}"))
  }
}

// Types each step's keys and waits for its text, and then quits.
fn interview(template: Str, answers: Str, output: Str, steps: [(Str, Str)]) {
  program = settings.program("PROGRAM") else panic("PROGRAM isn't set")
  options = exec.Start {
    input: :terminal,
    output: :terminal,
    rows: 24,
    columns: 80,
    input_permit: exec.any_input(),
  }

  io.save("terms.txt", template)
  io.save("ann.json", answers)
  :started(child) = exec.start("{program} terms.txt ann.json {exec.any_argument(output)}", options)
    else panic("it didn't start")
  terminal = Exec.stream(child, :input) else panic("it has no terminal")
  var screen = tui.Pane.new(80, 24, 0)
  wait_for(terminal, edit screen, "Questions")
  for (keys, text) in steps {
    terminal.add(keys.bytes)
    wait_for(terminal, edit screen, text)
  }

  terminal.add("\x11".bytes)

  // Read to the end, since it can't end while the terminal's buffer is full.
  while tasks.limit_waits(10s, () => terminal.next()) is not none {}
  if not exec.wait_for_end(child) is :exited(0) { panic("it didn't end cleanly") }
}

// Writes the agreement after the steps, and returns it.
fn draft(template: Str, answers: Str, steps: [(Str, Str)]) -> Text {
  io.remove("ann.txt")
  interview(template, answers, "ann.txt", steps + [("\x13", "Written to ann.txt.")])
  io.read_text("ann.txt")
}

fn small_agreement() {
  template = "? client parties Who?\n\n\{client} \{client: agrees|agree}."
  written = draft(template, `{}`, [("Ann\rBo", "Ann and Bo agree.")])
  if written != "Ann and Bo agree.\n" { panic("it wrote {written}") }
}

// This has 2,000 optional clauses, every second one dropped, and each refers to the last clause.
fn large_agreement() {
  var template = "? client parties Who?\n? fee dollars Fee?\n", typed: List<Text> = [`"fee":"5"`]
  for n in 0..2000 {
    template += "? q{n} yes/no Keep {n}?\n# Term {n} [if q{n}]\n"
    template += "\{client} \{client: owes|owe} \{fee in words} under clause \{#last}.\n"
    typed.push("\"q{n}\":\"{if n % 2 == 0 { "yes" } else { "no" }}\"")
  }

  template += "# Last \{#last}\n"
  written =
    draft(template, "\{\"typed\":\{{typed.join(",")}}}", [("Ann Lee\rBo Ray", "and Bo Ray owe")])
  if written.count("Bo Ray owe five dollars ($5.00) under clause 1001.") != 1000
      or not written.ends_with("\n1001. Last\n") {
    panic("the large agreement is wrong")
  }
}

// Every line of this one paragraph has words that the check on typed numbers looks past.
fn long_paragraph() {
  line = "Under this section, pay ten dollars for each thing that is done.\n"
  template = "? client parties Who?\n\n\{client} agrees.\n\n{line.repeat(100_000)}"
  written = draft(template, `{}`, [("Ann", "Ann agrees.")])
  if written.count("ten dollars") != 100_000 { panic("the long paragraph is wrong") }
}

// Each of these amounts uses the next one three times, and the chain is too long for a recursion.
fn long_chain() {
  var template = "? fee dollars Fee?\n\nPay \{a0}.\n? a50000 = fee - $5\n"
  for n in 0..50_000 { template += "? a{n} = a{n + 1} + a{n + 1} - a{n + 1} + $1\n" }
  written = draft(template, `{}`, [("1", "a50000 would be below zero."), ("0", "Pay $50,005.00.")])
  if written != "Pay $50,005.00.\n" { panic("it wrote {written}") }
}

// Each clause has a schedule of the greatest length, for an amount that builds on the last one's.
fn many_schedules() {
  var template = "? a0 dollars Fee?\n? first date First?\n"
  for n in 1..=200 {
    template += "? a{n} = a{n - 1} + $360\n# Term {n}\n\{a{n} in 360 quarterly payments from first}\n"
  }

  written = draft(template, `{"typed":{"first":"2027-01-31"}}`, [("360", "1 of 360: $2.00")])
  if not written.ends_with("360 of 360: $201.00, due October 31, 2116\nTotal: $72,360.00\n") {
    panic("the last schedule is wrong")
  }
}

// Each clause shares out the largest amount that can be typed, in as many round payments as it can.
fn many_round_schedules() {
  clause = "# Term\n\{fee in 360 round weekly payments from first}\n"
  template = "? fee dollars Fee?\n? first date First?\n{clause.repeat(200)}"
  steps = [("9223372036854775807.99", "$25,620,477,880,152,156.99")]
  written = draft(template, `{"typed":{"first":"2027-01-31"}}`, steps)
  if written.count("$25,620,477,880,152,156.99") != 200
      or written.count("$25,620,477,880,152,156.00") != 200 * 6
      or written.count("$25,620,477,880,152,155.00") != 200 * 353 {
    panic("the round schedules are wrong")
  }
}

// Each line of this template ends with a form feed, and every second one is a heading.
fn many_page_breaks() {
  written = draft("# Term\x0cText.\x0c".repeat(20_000), `{}`, [])
  if not written.ends_with("\n20000. Term\n\nText.\n") { panic("a heading was lost") }
}

// A key is held down, and then a long spelling that starts no option is taken back.
fn long_spellings() {
  options = List.filled_by(50, n => "State-{n}").join("/")
  (held, stray, mended) = ("s".repeat(1000), "x".repeat(1000), "\x7f".repeat(1000) + "tate 7")
  steps: [(Str, Str)] = [(held, "State-49 applies"), (stray, "sxxx"), (mended, "State-7 applies")]
  written = draft("? state {options} Which?\n\n\{state} applies.", `{}`, steps)
  if written != "State-7 applies.\n" { panic("it wrote {written}") }
}

// Reading this, to see what it holds, would wait for ever.
fn terminal_as_agreement() {
  interview("Hello.", `{}`, "/dev/stdout", [("\x13", "Not written")])
}

fn main() {
  terminal_as_agreement()
  small_agreement()
  large_agreement()
  long_paragraph()
  long_chain()
  many_schedules()
  many_round_schedules()
  many_page_breaks()
  long_spellings()
}
