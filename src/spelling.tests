// Typing on a choice or a pronoun, from the keys to the screen.
import sim
import ./desks { Desk }
import ./keyboard {
  alt, backspace, click, ctrl_h, ctrl_l, ctrl_p, ctrl_s, ctrl_space, delete, escape, f1, home,
  page_down, paste, right, shift_tab, up,
}
import ./typing_model { Choice, State }

const states = "Kansas/New-Jersey/New-York/Texas/Virginia/West-Virginia"

// ---- What a spelling picks ----

test "characters are read together, as one spelling" {
  (options, keys, expected) = each(
    ("weekly/monthly/yearly", "monthly", "monthly"),
    ("weekly/monthly/yearly", "week", "weekly"),
    ("March/Marble", "ma", "March"),
    ("1/11/14", "11", "11"),
    ("10/1/2", "21", ""),
    ("she/he", "sxh", ""),
    ("she/he/it", "s h", ""),
    ("New-York/New", "new ", "New"),
    ("New-York/New", "New  York", ""),
  )
  var desk = Desk.choosing(options)
  expect desk.pick(keys) == expected
}

test "a state is picked by its name, with spaces or hyphens" {
  (keys, expected) = each(
    ("New York", "New-York"),
    ("new-york", "New-York"),
    ("west virginia", "West-Virginia"),
    ("Texas ", "Texas"),
    ("n", "New-Jersey"),
    ("nn", "New-York"),
    (" ", "New-Jersey"),
    ("Vermont", ""),
    ("Vermont{backspace.repeat(6)}", "Virginia"),
    ("Vermont{backspace.repeat(7)}", "Kansas"),
  )
  var desk = Desk.choosing(states, picked: "Kansas")
  expect desk.pick(keys) == expected
}

test "a slip picks nothing, and can be taken back" {
  (options, keys, expected) = each(
    ("yes/no", "no ", "no"),
    ("yes/no", "yn", "no"),
    ("yes/no", "ny", "yes"),
    ("yes/no", "not yet", ""),
    ("weekly/monthly/yearly", "montj{backspace}hly", "monthly"),
    ("weekly/monthly/yearly", "wm", ""),
    ("weekly/monthly/yearly", "wx", ""),
    ("10/14/30", "14", "14"),
    ("10/14/30", "3", "30"),
    ("10/14/30", "11", ""),
    ("10/14/30", "13", ""),
  )
  var desk = Desk.choosing(options)
  expect desk.pick(keys) == expected
}

test "Backspace works whichever code the terminal sends for it" {
  var desk = Desk.choosing(states, picked: "Kansas")
  key = each(backspace, ctrl_h)
  expect desk.pick("\tab{key}") == "a" and desk.pick("{up}t{key}") == "Kansas"
}

test "repeating a letter goes round the options that start with it" {
  var desk = Desk.choosing("Ohio/Oregon/Texas")
  for expected in ["Ohio", "Oregon", "Ohio"] { expect desk.pick("o") == expected }
  expect desk.pick("\t{up}ohio") == "Ohio"
}

test "only a repeated first letter, or y and n on a yes/no, starts afresh" {
  (options, keys, expected) = each(
    ("Lloyd/Lee", "ll", "Lloyd"),
    ("Lloyd/Lee", "lll", "Lee"),
    ("A/A-plus", "aa", "A-plus"),
    ("Ohio/Oregon", "ohh", ""),
    ("Ohio/Oregon", "o o", ""),
    ("Ohio/Oregon", "ooo{backspace}", "Oregon"),
    ("No/Yes", "Yno", "No"),
    ("yes/no", "yn{backspace}", "yes"),
    ("yes/no", "yesn", ""),
    ("yes/no/maybe", "yn", ""),
  )
  var desk = Desk.choosing(options)
  expect desk.pick(keys) == expected
}

// ---- When a spelling ends ----

test "a pause doesn't end the spelling" {
  var desk = Desk.choosing("weekly/monthly/yearly")
  _ = desk.press("mon")
  desk.session.advance(3s)
  expect desk.pick("thly") == "monthly"
}

test "a pronoun's spelling starts afresh after a move or an arrow" {
  var desk = Desk()
  expect desk.pick("Ann\r\ry\rs") == "she"
  for (keys, expected) in [("\t{up}h", "he"), ("\t{up}t", "they"), (right, "it"), ("h", "he")] {
    expect desk.pick(keys) == expected
  }
}

test "a click on another field ends the spelling" {
  var desk = Desk.choosing("she/he")
  expect desk.press("s").contains("Type an option")
  expect desk.pick(click(row: 6)) == ""
  expect desk.pick("{click(row: 2)}h") == "he"
}

test "any other key ends the spelling" {
  // None of these leaves the field.
  key = each(
    up,
    home,
    page_down,
    delete,
    escape,
    shift_tab,
    alt("x"),
    f1,
    paste("x"),
    ctrl_s,
    ctrl_l,
    "{ctrl_p}{ctrl_p}",
  )
  var desk = Desk.choosing("she/he")
  expect desk.pick("s{key}") == "she"
  expect desk.pick("h") == "he"
}

// ---- A spelling that starts no option ----

test "a spelling that starts no option is shown until there's a pick" {
  var desk = Desk.choosing(each(states, List.filled_by(50, n => "North-Carolina{n}").join("/")))
  for keys in ["New Mexico", ctrl_s, "\t{up}"] { expect desk.press(keys).contains("“New Mexico”") }
  expect not desk.press(each("n", " ")).contains("New Mexico")
}

test "each choice keeps its own warning, even while it's hidden, until it's edited" {
  asked = "? on yes/no On?\n? state Kansas/Texas State?\n? plan weekly/monthly Plan?"
  var desk = Desk("{asked}\n\n[if on: \{state} law.] Pay \{plan}.")
  expect desk.press("y\tOhio\tdaily").contains("2 fields need attention.")
  for (keys, warns_of_state) in [
    ("", true),
    ("{shift_tab}{backspace}", true),
    ("{shift_tab}n", false),
    ("y", true),
  ] {
    screen = desk.press(keys)
    expect screen.contains("“daily” starts no option.")
    expect screen.contains("“Ohio” starts no option.") == warns_of_state
    expect screen.contains("State?") == warns_of_state
  }

  expect desk.pick("\tt") == "Texas"
  expect desk.press("").contains("“daily” starts no option.")
  expect desk.press("").count("starts no option.") == 1
}

test "Space with Ctrl or Alt goes round the options, even during a spelling" {
  var desk = Desk.choosing("weekly/monthly/yearly")
  expect desk.press("x").contains("“x” starts no option.")
  expect desk.pick(ctrl_space) == "weekly" and not desk.press("").contains("starts no option.")
  expect desk.pick(alt(" ")) == "monthly"
}

// ---- Generated options and keys ----

// With so few characters, options often share a start, hold one another or differ only in capitals.
type Letter = a | capital_a | b | one
type Word = List<Letter> where 1 <= it.size <= 4
type Words = List<Word> where 1 <= it.size <= 5

fn spelled(word: Word) -> Text {
  word.map(letter => ["a", "A", "b", "1"][Int(letter)]).join("")
}

test "typing an option's whole name picks it, whatever came before" (words: Words, earlier: Word) {
  options = Set.of(words.map(word => spelled(word)) + ["ab"] + ["ba"]).keys()
  var desk = Desk.choosing(options.join("/"), picked: sim.one_of(options))
  wanted = sim.one_of(options)
  expect desk.pick("{spelled(earlier)}\t{up}{wanted}") == wanted

  // Capitals only matter between options that have no other difference.
  expect desk.pick("\t{up}{wanted.upper_ascii()}").lower_ascii() == wanted.lower_ascii()
}

// `follow` types the next character of an option, so that spellings often get far.
type Stroke = follow | stray(Letter) | again | space | hyphen | erase | arrow | leave
type Strokes = List<Stroke> where it.size <= 12

// Takes the stroke in the model, and returns its keys.
fn Choice.take_stroke(edit self, stroke: Stroke) -> Text {
  spelling = @now.spelling
  typed: Text = match stroke {
    :follow => {
      fitting = @options.filter(option => typing_model.starts(spelling, option))
      option = sim.one_of(if fitting.is_empty() { @options } else { fitting })
      "{Char(option.get(spelling.size) else option[0])}".replace("-", sim.one_of([" ", "-"]))
    }
    :stray(letter) => spelled([letter])
    :again => if spelling.is_empty() { "y" } else { spelling.last_bytes(1) }
    :space => " "
    :hyphen => "-"
    :erase => {
      @take_back()
      return backspace
    }
    :arrow => {
      @go_round()
      return right
    }
    :leave => {
      @end_spelling()
      return "\t{up}"
    }
  }

  @type_char(Char(typed[0]))
  typed
}

// The desk has to be on a field with these options.
fn check_typing(edit desk: Desk, options: [Text], strokes: Strokes) {
  var model = Choice { options, now: State { pick: desk.pick("") } }
  for stroke in strokes {
    keys = model.take_stroke(stroke)
    (pick, spelling) = (desk.pick(keys), model.now.spelling)
    expect pick == "" or typing_model.starts(spelling, pick)
    expect pick == model.now.pick
    expect desk.app.interview.current()?.is_settled() == (pick != "")
    if pick == "" and spelling != "" { expect desk.press("").contains("“{spelling}”") }
  }
}

test "any keys on a choice pick what a plain model does" (words: Words, strokes: Strokes) {
  names = words.map(word => spelled(word))
  hyphenated = names.map(name => "{name}-{sim.one_of(names)}")
  for options in [Set.of(names + hyphenated).keys(), ["yes", "no"]] {
    var desk = Desk.choosing(options.join("/"), picked: sim.one_of(options + [""]))
    check_typing(edit desk, options, strokes)
  }
}

test "any keys on a pronoun pick what a plain model does" (strokes: Strokes) {
  var desk = Desk()
  _ = desk.press("Ann\r\ry\r{sim.one_of(["", "she", "they"])}\t{up}")
  check_typing(edit desk, ["he", "she", "they", "it"], strokes)
}
