import sim
import unicode
import ./desks { Desk }
import ./grammar { Party, Pronoun }
import ./keyboard {
  backspace, ctrl_n, ctrl_p, cut_word, delete, down, erase, escape, home, left, page_down, paste,
  put_back, right, shift_tab, undo, up,
}
import ./samples

// ---- Moving between fields ----

test "Tab, Shift-Tab, the arrows and Ctrl-N move between fields" {
  var desk = Desk()
  for (keys, position) in [("\t\t", 2), ("5{shift_tab}", 1), (ctrl_n, 3), (up, 2), (down, 3)] {
    _ = desk.press(keys)
    expect desk.app.interview.position == position
  }
}

test "Enter stays on an answer that can't be used" {
  var desk = Desk()
  expect desk.press("Ann\r\rn\r12,50\r").contains("An amount, such as $1,200.50.")
  expect desk.app.interview.current()?.question.name == "fee"
}

test "a broken reference is explained, and Enter on the last field goes to it" {
  var desk = Desk()
  expect desk.press("Ann\r\rn\r20\ry\r").contains("Clause 1.1 refers to a clause")
  expect desk.press("y\rs\r2").contains("The agreement is complete.")
}

test "a template with no questions is complete" {
  var desk = Desk("Hello.")
  expect desk.press("x\r\t{up}{ctrl_n}").contains("The agreement is complete.")
}

test "no keys crash the screen, at any size" (choices: List<u8>, columns: u8, rows: u8) {
  keys = ["\r", "\t", up, down, left, "y", "n", "2", " ", backspace, ctrl_n, ctrl_p, erase]
  var desk = Desk(size: (Int(columns) % 100, Int(rows) % 40))
  for choice in choices.first_items(40) { _ = desk.press(keys[Int(choice) % keys.size]) }
  expect desk.app.interview.current() is not none
}

// ---- The affected text and the whole draft ----

test "the paragraph beside a field follows each key" {
  var desk = Desk()
  expect desk.press("").lines()[3].contains("││ [client] [hires/hire] us")
  expect desk.press("Ann").contains("Ann hires us")
  expect desk.press("\rB").contains("Ann and B hire us")
  expect desk.press(backspace).contains("Ann hires us")
}

test "one key chooses a clause, which brings its questions and renumbers the rest" {
  var desk = Desk()
  chosen = desk.press("Ann\r\ry")
  expect chosen.contains("For how many years?") and chosen.contains("2. Fee")
  dropped = desk.press("n")
  expect not dropped.contains("For how many years?") and dropped.contains("1. Fee")
  expect dropped.contains("Secrets (left out)")
}

test "Page Down scrolls the affected text" {
  var desk = Desk(size: (80, 10))
  expect not desk.press("Ann\r\ry").contains("despite clause")
  expect desk.press(page_down).contains("despite clause")
}

test "Ctrl-P shows the whole draft, and Esc goes back to the same field" {
  var desk = Desk()
  whole = desk.press("Ann\r\rn\r2{ctrl_p}")
  expect whole.contains("Ann hires us") and whole.contains("two dollars")
  expect not whole.contains("Secrets")
  _ = desk.press("9{escape}")
  expect desk.press("0").contains("twenty dollars")
}

// ---- Long choices ----

test "the pick is on the screen in a list of fifty states" {
  var desk = Desk.choosing(List.filled_by(50, n => "North-Carolina{n}").join("/"))
  expect desk.press(left).contains("(●)\u{a0}North-Carolina49")
}

test "the pick is on the screen, however many options there are" (count: u8, size: u8, pick: u8) {
  options = List.filled_by(2 + Int(count), n => "{"x".repeat(size % 16)}{n}z")
  picked = options[Int(pick) % options.size]
  var desk = Desk.choosing(options.join("/"), picked, sim.one_of([(80, 24), (70, 12), (150, 40)]))

  // That's so at the start, and on coming back from the next field.
  for keys in ["", "\t{up}"] { expect desk.press(keys).contains("(●)\u{a0}{picked}") }
}

// ---- Names ----

test "a pasted line break becomes a space" {
  var desk = Desk()
  expect desk.press(paste("Ann\nLee")).contains("Ann Lee hires us")
}

table Edit    | keys: Text {
  letter      | "n"
  capital     | "N"
  space       | " "
  no_break    | "\u{a0}"
  backspace   | backspace
  delete      | delete
  left        | left
  right       | right
  home        | home
  cut_word    | cut_word
  put_back    | put_back
  undo        | undo
  paste_word  | paste("Inc.")
  paste_break | paste("\n")
}

type Edits = List<Edit> where it.size <= 8

test "a pronoun lasts until any key changes its own party's name" (edits: Edits, is_alone: Bool) {
  others: List<Party> = if is_alone { [] } else { [Party { name: "Bo", pronoun: :he }] }
  var given = samples.answered([], "secret=yes")
  given.parties["client"] = [Party { name: "Ann Lee", pronoun: :she }] + others
  var desk = Desk(given: given)
  desk.app.interview.move_to(0)

  var expected: Pronoun? = :she
  for step in edits {
    if unicode.trim(desk.pick(step.keys)) != "Ann Lee" { expected = none }
    rows = desk.app.interview.given.rows_for("client")
    expect rows[0].pronoun == expected and rows[1..] == others
  }
}

// ---- Percentages and amounts ----

const rate_template = "? p percent Rate?\n\n\{p}, or \{p in words}."

test "a percentage is written without trailing zeros, and with a word for each decimal" {
  (keys, expected) = each(
    ("12.50", "12.5%, or twelve point five percent (12.5%)."),
    ("7.05%", "7.05%, or seven point zero five percent (7.05%)."),
    ("100.00", "100%, or one hundred percent (100%)."),
    ("0.5", "0.5%, or zero point five percent (0.5%)."),
  )
  var desk = Desk(rate_template, size: (200, 40))
  screen = desk.press(keys)
  expect screen.contains("│ {expected}") and screen.contains("The agreement is complete.")
}

test "a percentage that can't be used needs attention" {
  var desk = Desk(rate_template, size: (200, 40))
  screen = desk.press(each("100.01", "1.234", "-5", "12,5"))
  expect screen.contains("1 field needs attention.") and screen.contains("From 0 to 100")
}

test "an amount follows each key, and its fields say when it's below zero" {
  var desk = Desk("{samples.hours}\n\nPay \{due}.")
  expect desk.press("100\r3\r40.50").contains("Pay £1,046.50.")
  expect desk.press("{up}{up}{erase}146.5").contains("Pay £1,000.00.")

  faulty = desk.press("1")
  expect faulty.contains("3 fields need attention.") and faulty.contains("Pay [due].")
  expect faulty.count("left would be below zero.") == 3
  expect desk.press(backspace).contains("The agreement is complete.")
}
