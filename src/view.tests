import sim
import unicode
import ./answers { Answers }
import ./grammar { Party, Pronoun }
import ./keyboard {
  alt, backspace, click, ctrl_h, ctrl_l, ctrl_n, ctrl_p, ctrl_s, cut_word, delete, down, erase,
  escape, f1, home, left, page_down, paste, put_back, right, shift_tab, undo, up,
}
import ./samples
import ./typing_model { Choice, State }

// Runs the view with no terminal.
type Desk { app: App, session: ui.Session }

fn Desk.new(
  text: Str = samples.text,
  given: Answers = Answers {},
  size: (Int, Int) = (80, 24),
) -> Desk {
  Desk {
    app: App { interview: Interview(samples.parsed(text), given) },
    session: ui.Session.new(size),
  }
}

// Returns the text on the screen after these keys are typed.
fn Desk.press(edit self, keys: Str) -> Text {
  @session.send_keys(keys)
  frame = @session.render((edit provider) => with ui.View = edit provider { show(edit @app) })
  frame.text()
}

test "the paragraph beside a field follows each key" {
  var desk = Desk()
  expect desk.press("").lines()[3].contains("││ [client] [hires/hire] us")
  expect desk.press("Ann").contains("Ann hires us")
  expect desk.press("\rB").contains("Ann and B hire us")
  expect desk.press(backspace).contains("Ann hires us")
}

test "one key chooses a clause, which brings its questions and renumbers the rest" {
  var desk = Desk()
  chosen = desk.press("Ann\r\ry")
  expect chosen.contains("For how many years?") and chosen.contains("2. Fee")
  dropped = desk.press("n")
  expect not dropped.contains("For how many years?") and dropped.contains("1. Fee")
  expect dropped.contains("Secrets (left out)")
}

test "Enter stays on an answer that can't be used" {
  var desk = Desk()
  expect desk.press("Ann\r\rn\r12,50\r").contains("An amount, such as $1,200.50.")
  expect desk.app.interview.current()?.question.name == "fee"
}

test "a broken reference is explained, and Enter on the last field goes to it" {
  var desk = Desk()
  expect desk.press("Ann\r\rn\r20\ry\r").contains("Clause 1.1 refers to a clause")
  expect desk.press("y\rs\r2").contains("The agreement is complete.")
}

test "Tab, Shift-Tab, the arrows and Ctrl-N move between fields" {
  var desk = Desk()
  for (keys, position) in [("\t\t", 2), ("5{shift_tab}", 1), (ctrl_n, 3), (up, 2), (down, 3)] {
    _ = desk.press(keys)
    expect desk.app.interview.position == position
  }
}

test "a pasted line break becomes a space" {
  var desk = Desk()
  expect desk.press(paste("Ann\nLee")).contains("Ann Lee hires us")
}

test "Page Down scrolls the affected text" {
  var desk = Desk(size: (80, 10))
  expect not desk.press("Ann\r\ry").contains("despite clause")
  expect desk.press(page_down).contains("despite clause")
}

test "Ctrl-P shows the whole draft, and Esc goes back to the same field" {
  var desk = Desk()
  whole = desk.press("Ann\r\rn\r2{ctrl_p}")
  expect whole.contains("Ann hires us") and whole.contains("two dollars")
  expect not whole.contains("Secrets")
  _ = desk.press("9{escape}")
  expect desk.press("0").contains("twenty dollars")
}

test "a template with no questions is complete" {
  var desk = Desk("Hello.")
  expect desk.press("x\r\t{up}{ctrl_n}").contains("The agreement is complete.")
}

test "no keys crash the screen, at any size" (choices: List<u8>, columns: u8, rows: u8) {
  keys = ["\r", "\t", up, down, left, "y", "n", "2", " ", backspace, ctrl_n, ctrl_p, erase]
  var desk = Desk(size: (Int(columns) % 100, Int(rows) % 40))
  for choice in choices.first_items(40) { _ = desk.press(keys[Int(choice) % keys.size]) }
  expect desk.app.interview.current() is not none
}

// Starts on a choice such as "yes/no", which has a text field below it.
fn Desk.choosing(options: Str, picked: Str = "", size: (Int, Int) = (80, 24)) -> Desk {
  text = "? pick {options} Which?\n? note text Note?\n\n\{pick} \{note}"
  var desk = Desk(text, samples.answered([], "pick={picked}"), size)
  desk.app.interview.move_to(0)
  desk
}

// Returns the current field's value after these keys are typed.
fn Desk.pick(edit self, keys: Str) -> Text {
  _ = @press(keys)
  @app.interview.current()?.value(@app.interview.given) else panic("there's a field")
}

test "characters are read together, as one spelling" {
  (options, keys, expected) = each(
    ("weekly/monthly/yearly", "monthly", "monthly"),
    ("weekly/monthly/yearly", "week", "weekly"),
    ("March/Marble", "ma", "March"),
    ("1/11/14", "11", "11"),
    ("10/1/2", "21", ""),
    ("she/he", "sxh", ""),
    ("she/he/it", "s h", ""),
    ("New-York/New", "new ", "New"),
    ("New-York/New", "New  York", ""),
  )
  var desk = Desk.choosing(options)
  expect desk.pick(keys) == expected
}

const states = "Kansas/New-Jersey/New-York/Texas/Virginia/West-Virginia"

test "a state is picked by its name, with spaces or hyphens" {
  (keys, expected) = each(
    ("New York", "New-York"),
    ("new-york", "New-York"),
    ("west virginia", "West-Virginia"),
    ("Texas ", "Texas"),
    ("n", "New-Jersey"),
    ("nn", "New-York"),
    (" ", "New-Jersey"),
    ("Vermont", ""),
    ("Vermont{backspace.repeat(6)}", "Virginia"),
    ("Vermont{backspace.repeat(7)}", "Kansas"),
  )
  var desk = Desk.choosing(states, picked: "Kansas")
  expect desk.pick(keys) == expected
}

test "a slip picks nothing, and can be taken back" {
  (options, keys, expected) = each(
    ("yes/no", "no ", "no"),
    ("yes/no", "yn", "no"),
    ("yes/no", "ny", "yes"),
    ("yes/no", "not yet", ""),
    ("weekly/monthly/yearly", "montj{backspace}hly", "monthly"),
    ("weekly/monthly/yearly", "wm", ""),
    ("weekly/monthly/yearly", "wx", ""),
    ("10/14/30", "14", "14"),
    ("10/14/30", "3", "30"),
    ("10/14/30", "11", ""),
    ("10/14/30", "13", ""),
  )
  var desk = Desk.choosing(options)
  expect desk.pick(keys) == expected
}

test "only a repeated first letter, or y and n on a yes/no, starts afresh" {
  (options, keys, expected) = each(
    ("Lloyd/Lee", "ll", "Lloyd"),
    ("Lloyd/Lee", "lll", "Lee"),
    ("A/A-plus", "aa", "A-plus"),
    ("Ohio/Oregon", "ohh", ""),
    ("Ohio/Oregon", "o o", ""),
    ("Ohio/Oregon", "ooo{backspace}", "Oregon"),
    ("No/Yes", "Yno", "No"),
    ("yes/no", "yn{backspace}", "yes"),
    ("yes/no", "yesn", ""),
    ("yes/no/maybe", "yn", ""),
  )
  var desk = Desk.choosing(options)
  expect desk.pick(keys) == expected
}

test "a spelling that starts no option is shown until there's a pick" {
  var desk = Desk.choosing(each(states, List.filled_by(50, n => "North-Carolina{n}").join("/")))
  for keys in ["New Mexico", ctrl_s, "\t{up}"] { expect desk.press(keys).contains("“New Mexico”") }
  expect not desk.press(each("n", " ")).contains("New Mexico")
}

test "Backspace works whichever code the terminal sends for it" {
  var desk = Desk.choosing(states, picked: "Kansas")
  key = each(backspace, ctrl_h)
  expect desk.pick("\tab{key}") == "a" and desk.pick("{up}t{key}") == "Kansas"
}

test "a pause doesn't end the spelling" {
  var desk = Desk.choosing("weekly/monthly/yearly")
  _ = desk.press("mon")
  desk.session.advance(3s)
  expect desk.pick("thly") == "monthly"
}

test "repeating a letter goes round the options that start with it" {
  var desk = Desk.choosing("Ohio/Oregon/Texas")
  for expected in ["Ohio", "Oregon", "Ohio"] { expect desk.pick("o") == expected }
  expect desk.pick("\t{up}ohio") == "Ohio"
}

test "a pronoun's spelling starts afresh after a move or an arrow" {
  var desk = Desk()
  expect desk.pick("Ann\r\ry\rs") == "she"
  for (keys, expected) in [("\t{up}h", "he"), ("\t{up}t", "they"), (right, "it"), ("h", "he")] {
    expect desk.pick(keys) == expected
  }
}

// With so few characters, options often share a start, hold one another or differ only in capitals.
type Letter = a | capital_a | b | one
type Word = List<Letter> where 1 <= it.size <= 4
type Words = List<Word> where 1 <= it.size <= 5

fn spelled(word: Word) -> Text {
  word.map(letter => ["a", "A", "b", "1"][Int(letter)]).join("")
}

test "typing an option's whole name picks it, whatever came before" (words: Words, earlier: Word) {
  options = Set.of(words.map(word => spelled(word)) + ["ab"] + ["ba"]).keys()
  var desk = Desk.choosing(options.join("/"), picked: sim.one_of(options))
  wanted = sim.one_of(options)
  expect desk.pick("{spelled(earlier)}\t{up}{wanted}") == wanted

  // Capitals only matter between options that have no other difference.
  expect desk.pick("\t{up}{wanted.upper_ascii()}").lower_ascii() == wanted.lower_ascii()
}

// `follow` types the next character of an option, so that spellings often get far.
type Stroke = follow | stray(Letter) | again | space | hyphen | erase | arrow | leave
type Strokes = List<Stroke> where it.size <= 12

// Takes the stroke in the model, and returns its keys.
fn Choice.take_stroke(edit self, stroke: Stroke) -> Text {
  spelling = @now.spelling
  typed: Text = match stroke {
    :follow => {
      fitting = @options.filter(option => typing_model.starts(spelling, option))
      option = sim.one_of(if fitting.is_empty() { @options } else { fitting })
      "{Char(option.get(spelling.size) else option[0])}".replace("-", sim.one_of([" ", "-"]))
    }
    :stray(letter) => spelled([letter])
    :again => if spelling.is_empty() { "y" } else { spelling.last_bytes(1) }
    :space => " "
    :hyphen => "-"
    :erase => {
      @take_back()
      return backspace
    }
    :arrow => {
      @go_round()
      return right
    }
    :leave => {
      @end_spelling()
      return "\t{up}"
    }
  }

  @type_char(Char(typed[0]))
  typed
}

// The desk has to be on a field with these options.
fn Desk.check_typing(edit self, options: [Text], strokes: Strokes) {
  var model = Choice { options, now: State { pick: @pick("") } }
  for stroke in strokes {
    keys = model.take_stroke(stroke)
    (pick, spelling) = (@pick(keys), model.now.spelling)
    expect pick == "" or typing_model.starts(spelling, pick)
    expect pick == model.now.pick
    expect @app.interview.current()?.is_settled() == (pick != "")
    if pick == "" and spelling != "" { expect @press("").contains("“{spelling}”") }
  }
}

test "any keys on a choice pick what a plain model does" (words: Words, strokes: Strokes) {
  names = words.map(word => spelled(word))
  hyphenated = names.map(name => "{name}-{sim.one_of(names)}")
  for options in [Set.of(names + hyphenated).keys(), ["yes", "no"]] {
    var desk = Desk.choosing(options.join("/"), picked: sim.one_of(options + [""]))
    desk.check_typing(options, strokes)
  }
}

test "any keys on a pronoun pick what a plain model does" (strokes: Strokes) {
  var desk = Desk()
  _ = desk.press("Ann\r\ry\r{sim.one_of(["", "she", "they"])}\t{up}")
  desk.check_typing(["he", "she", "they", "it"], strokes)
}

test "a click on another field ends the spelling" {
  var desk = Desk.choosing("she/he")
  expect desk.press("s").contains("Type an option")
  expect desk.pick(click(row: 6)) == ""
  expect desk.pick("{click(row: 2)}h") == "he"
}

test "any other key ends the spelling" {
  // None of these leaves the field.
  key = each(
    up,
    home,
    page_down,
    delete,
    escape,
    shift_tab,
    alt("x"),
    f1,
    paste("x"),
    ctrl_s,
    ctrl_l,
    "{ctrl_p}{ctrl_p}",
  )
  var desk = Desk.choosing("she/he")
  expect desk.pick("s{key}") == "she"
  expect desk.pick("h") == "he"
}

test "the pick is on the screen in a list of fifty states" {
  var desk = Desk.choosing(List.filled_by(50, n => "North-Carolina{n}").join("/"))
  expect desk.press(left).contains("(●)\u{a0}North-Carolina49")
}

test "the pick is on the screen, however many options there are" (count: u8, size: u8, pick: u8) {
  options = List.filled_by(2 + Int(count), n => "{"x".repeat(size % 16)}{n}z")
  picked = options[Int(pick) % options.size]
  var desk = Desk.choosing(options.join("/"), picked, sim.one_of([(80, 24), (70, 12), (150, 40)]))

  // That's so at the start, and on coming back from the next field.
  for keys in ["", "\t{up}"] { expect desk.press(keys).contains("(●)\u{a0}{picked}") }
}

table Edit    | keys: Text {
  letter      | "n"
  capital     | "N"
  space       | " "
  no_break    | "\u{a0}"
  backspace   | backspace
  delete      | delete
  left        | left
  right       | right
  home        | home
  cut_word    | cut_word
  put_back    | put_back
  undo        | undo
  paste_word  | paste("Inc.")
  paste_break | paste("\n")
}

type Edits = List<Edit> where it.size <= 8

test "a pronoun lasts until any key changes its own party's name" (edits: Edits, is_alone: Bool) {
  others: List<Party> = if is_alone { [] } else { [Party { name: "Bo", pronoun: :he }] }
  var given = samples.answered([], "secret=yes")
  given.parties["client"] = [Party { name: "Ann Lee", pronoun: :she }] + others
  var desk = Desk(given: given)
  desk.app.interview.move_to(0)

  var expected: Pronoun? = :she
  for step in edits {
    if unicode.trim(desk.pick(step.keys)) != "Ann Lee" { expected = none }
    rows = desk.app.interview.given.rows_for("client")
    expect rows[0].pronoun == expected and rows[1..] == others
  }
}

const rate_template = "? p percent Rate?\n\n\{p}, or \{p in words}."

test "a percentage is written without trailing zeros, and with a word for each decimal" {
  (keys, expected) = each(
    ("12.50", "12.5%, or twelve point five percent (12.5%)."),
    ("7.05%", "7.05%, or seven point zero five percent (7.05%)."),
    ("100.00", "100%, or one hundred percent (100%)."),
    ("0.5", "0.5%, or zero point five percent (0.5%)."),
  )
  var desk = Desk(rate_template, size: (200, 40))
  screen = desk.press(keys)
  expect screen.contains("│ {expected}") and screen.contains("The agreement is complete.")
}

test "a percentage that can't be used needs attention" {
  var desk = Desk(rate_template, size: (200, 40))
  screen = desk.press(each("100.01", "1.234", "-5", "12,5"))
  expect screen.contains("1 field needs attention.") and screen.contains("From 0 to 100")
}

test "an amount follows each key, and its fields say when it's below zero" {
  var desk = Desk("{samples.hours}\n\nPay \{due}.")
  expect desk.press("100\r3\r40.50").contains("Pay £1,046.50.")
  expect desk.press("{up}{up}{erase}146.5").contains("Pay £1,000.00.")

  faulty = desk.press("1")
  expect faulty.contains("3 fields need attention.") and faulty.contains("Pay [due].")
  expect faulty.count("left would be below zero.") == 3
  expect desk.press(backspace).contains("The agreement is complete.")
}
