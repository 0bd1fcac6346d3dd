// These tests run the real main on a simulated machine.
import json
import extra/tui
import server/scenarios {
  CommandResult, HostProcess, becomes_true, read_file, main_host, run_command, start_command,
  write_file,
}
import ./answers { Answers }
import ./keyboard { backspace, ctrl_c, ctrl_q, ctrl_s, erase, left, page_down, paste, right, up }
import ./samples

const arguments = "terms.txt ann.json ann.txt"

// The keys that answer all of the sample template.
const all_answers = "Ann\r\rn\r20\rn"

fn with_office(scene: fn()) {
  scenarios.run(main, autostart: false, files: [("terms.txt", samples.text)], scene)
}

fn screen(app: HostProcess) -> Text {
  var pane = tui.Pane.new(80, 24, 0)
  _ = pane.push(app.terminal_output().bytes)
  pane.frame(0).text()
}

// Returns the words in the left panel, whatever lines they're on.
fn questions_panel(app: HostProcess) -> Text {
  screen(app)
    .lines()
    .filter_map(line => line.split_text("│").get(1))
    .join(" ")
    .words()
    .list()
    .join(" ")
}

// Types the keys, and waits for the screen to show the text.
fn press(app: HostProcess, keys: Str, expected: Str) {
  app.type_text(keys)
  expect becomes_true(2s, () => screen(app).contains(expected))
}

fn start() -> HostProcess {
  app = start_command(arguments, has_terminal: true)
  press(app, "", "Questions")
  app
}

fn finish_with(app: HostProcess, keys: Str) -> Int? {
  app.type_text(keys)
  app.wait_for_exit(5s)
}

fn agreement_text() -> Text { read_file("ann.txt") else "" }

fn written_after(app: HostProcess, keys: Str) -> Text {
  press(app, "{keys}{ctrl_s}", "Written to ann.txt.")
  agreement_text()
}

fn saved_answers() -> Answers? {
  json.try_decode<Answers>(try read_file("ann.json")) else panic("the answers are damaged")
}

fn saved_client() -> Text? { (try saved_answers()).rows_for("client").first()?.name }

// Replaces the answers' file or removes it, as someone else might. Returns what it then holds.
fn lose_answers() -> Text? {
  theirs: Text? = each(some(`{"typed":{"fee":"99"}}`), none)
  if theirs is some(text) {
    write_file("ann.json", text)
  } else {
    main_host().edit_disk(disk => disk.files.retain((name, _) => not name.ends_with("ann.json")))
  }

  theirs
}

// ---- The example in README.md ----

const readme: [u8] = embed "../README.md"
const short_template: [u8] = embed "../examples/short.txt"

fn is_in_readme(text: Str) -> Bool {
  indented = text.lines().map(line => if line.is_empty() { Text("") } else { "    {line}" })
  readme.contains("\n\n{indented.join("\n")}\n\n")
}

test "the README's example runs as shown" with scenarios {
  with_office(() => {
    text = short_template.utf8() else panic("it's text")
    write_file("terms.txt", text)
    expect finish_with(start(), "Ann Lee\rBo Chan\r\ry\r1200{ctrl_s}{ctrl_q}") == 0
    expect is_in_readme(text) and is_in_readme(agreement_text())
    expect agreement_text().contains("Ann Lee and Bo Chan hire us, for the fee in clause 2.")
  })
}

// ---- Starting and leaving ----

test "Ctrl-Q quits, and Ctrl-C isn't a success" with scenarios {
  with_office(() => {
    expect finish_with(start(), ctrl_q) == 0
    expect finish_with(start(), ctrl_c) == 130
  })
}

test "it says so if there's no terminal" with scenarios {
  with_office(() => {
    result = run_command(arguments)
    expect result.exit_code == 1 and result.stderr.contains("can't use the terminal")
  })
}

test "the template is read once, at the start" with scenarios {
  with_office(() => {
    write_file("terms.txt", "Before.")
    app = start()
    write_file("terms.txt", "After.")
    expect written_after(app, "") == "Before.\n"
  })
}

// ---- Templates that are refused ----

const sum_start = """
  ? fee      dollars  Fee?
  ? deposit  dollars  Deposit?
  ? paid     yes/no   Paid?
  ? balance = fee
  """

test "a mistake in the template is reported with its line" with scenarios {
  with_office(() => {
    write_file("terms.txt", "# Fees\nSee clause \{#gone}.")
    expect run_command(arguments) == CommandResult {
      exit_code: 1,
      stderr: "drafter: line 2 of the template: no clause is labeled 'gone'\n",
    }
  })
}

test "a faulty optional phrase is refused, in words that suit a paragraph or a sum" with scenarios {
  with_office(() => {
    (text, line, message) = each(
      ("\nPay [if on - $1].", 3, "a : is missing"),
      (
        "\nPay [when on: $1].",
        3,
        `write an optional phrase as [if name: words], or \[ for the sign`,
      ),
      ("\nPay [if on: $1.", 3, "an optional phrase has no closing ]"),
      ("\nPay $1].", 3, `this ] closes nothing (for the sign, write \])`),
      ("? a = $5 [when on: - $1]", 2, "write an optional term as [if name: - amount]"),
      ("? a = $5]", 2, "this ] closes nothing"),
    )
    write_file("terms.txt", "? on yes/no On?\n{text}")
    expect run_command(arguments)
      == CommandResult { exit_code: 1, stderr: "drafter: line {line} of the template: {message}\n" }
  })
}

test "a heading that ends with a reference is told to add a label" with scenarios {
  with_office(() => {
    (fee, exceptions) = (`# Fee {#fee}`, `# Exceptions to clause {#fee}`)
    write_file("terms.txt", each("{fee}\n{exceptions}", "{exceptions}\n{fee}"))
    expect run_command(arguments) == CommandResult {
      exit_code: 1,
      stderr: "drafter: line 2 of the template: two clauses are labeled 'fee' (a heading that ends with a reference needs a label of its own after it, as in \{#fee} \{#new-label})\n",
    }
  })
}

test "a clause number or a percentage that's typed by hand is refused at its line" with scenarios {
  with_office(() => {
    line = each(
      "See clause\u{a0}1.",
      "See “clause 1”.",
      "See paragraph 1.",
      "See ARTICLES 1 and 2.",
      "See subsection 1.1.",
      "See §1.",
      "Add ten percent (15%).",
      "Wait thirty\u{a0}(30) days.",
    )
    write_file("terms.txt", "# Fees\n{line}")
    result = run_command(arguments)
    expect result.exit_code == 1 and result.stderr.starts_with("drafter: line 2 of the template: ")
  })
}

test "a backslash lets a typed number through, and other text needs none" with scenarios {
  with_office(() => {
    line = `Article \4 and § \1542 apply to paragraph {#fees}, at ten percent \(10%). Read this section. 2 copies list particle 3.`
    write_file("terms.txt", "# Fees \{#fees}\n{line}")
    expect finish_with(start(), "{ctrl_s}{ctrl_q}") == 0
    expect agreement_text()
      == "1. Fees\n\nArticle 4 and § 1542 apply to paragraph 1, at ten percent (10%). Read this section. 2 copies list particle 3.\n"
  })
}

test "a faulty worked-out line is refused, with its line" with scenarios {
  with_office(() => {
    line = each(
      "? a = fee [if on: + €5]",
      "? a = fee + a",
      "? a = fee - tip",
      "? a = fee of fee",
      "? a = fee + 5",
      "? fee = $5",
      "? a = $5 - $10",
      "? a = [if on: fee]",
      "? a = b + fee\n? b = 10% of a",
    )
    write_file("terms.txt", "? fee dollars Fee?\n? on yes/no On?\n{line}\n")
    result = run_command(arguments)
    expect result.exit_code == 1 and result.stderr.starts_with("drafter: line 3 of the template:")
  })
}

test "a wrapped sum or prompt is refused, at the line that was meant to go on" with scenarios {
  with_office(() => {
    (text, line) = each(
      ("{sum_start}\n    [if paid: - deposit]", 5),
      ("{sum_start}\n- deposit", 5),
      ("{sum_start}\n// A note\n    [if paid: - deposit]", 6),
      ("? balance dollars What is the fee, before\nany tax?", 2),
    )
    write_file("terms.txt", "{text}\n\n# Pay\nPay \{balance}.")
    expect run_command(arguments) == CommandResult {
      exit_code: 1,
      stderr: "drafter: line {line} of the template: text can't directly follow a question or a worked-out line, so keep the question on one line, or leave a blank line after it\n",
    }
  })
}

test "a sum on one line has all its terms, even with a heading straight after it" with scenarios {
  with_office(() => {
    gap = each("\n\n", "\n")
    write_file("terms.txt", "{sum_start} [if paid: - deposit]{gap}# Pay\nPay \{balance}.")
    expect written_after(start(), "1,000\ry\r300") == "1. Pay\n\nPay $700.00.\n"
  })
}

// ---- Keeping the answers ----

test "however the program ends, the next run has the answers" with scenarios {
  with_office(() => {
    first = start()
    press(first, "Ann\r\rn\r1,2", "1,2")
    match each("quit", "interrupt", "hang up", "kill") {
      "quit" => first.type_text(ctrl_q)
      "interrupt" => first.type_text(ctrl_c)
      "hang up" => first.signal(:hup)
      else => {
        scenarios.wait(1s)
        first.signal(:kill)
      }
    }

    expect first.wait_for_exit(10s) is not none
    press(start(), "00", "one thousand two hundred")
  })
}

test "answers that this template doesn't ask for are kept" with scenarios {
  with_office(() => {
    write_file("ann.json", `{"typed":{"older":"kept"}}`)
    expect finish_with(start(), "Ann{ctrl_q}") == 0
    expect saved_client() == "Ann" and (read_file("ann.json") else "").contains("kept")
  })
}

test "a file that doesn't hold answers is left alone" with scenarios {
  with_office(() => {
    contents = each("Dear Ann,", `{"name":"another program's"}`)
    write_file("ann.json", contents)
    result = run_command(arguments)
    expect result.exit_code == 1 and result.stderr.contains("can't read the answers")
    expect read_file("ann.json") == contents
  })
}

test "of two people revising at once, the second is told and overwrites nothing" with scenarios {
  with_office(() => {
    (first, second) = (start(), start())
    first.type_text("Ann")
    second.type_text("Bo")
    scenarios.wait(2s)
    (winner, loser) = if saved_client() == "Ann" { ("Ann", second) } else { ("Bo", first) }
    press(loser, "", "changed by someone else")
    expect finish_with(loser, ctrl_q) == 1 and loser.terminal_output().contains(`"parties"`)
    expect saved_client() == winner
  })
}

test "a full disk is shown, and the answers are saved once there's room" with scenarios {
  with_office(() => {
    app = start()
    main_host().edit_disk(disk => disk.free_bytes = 0)
    press(app, "Ann", "Answers not saved")
    main_host().edit_disk(disk => disk.free_bytes = 1 << 30)
    press(app, "", "need attention")
    expect saved_client() == "Ann"
  })
}

test "answers that their file has lost are printed on leaving" with scenarios {
  with_office(() => {
    app = start()
    press(app, "Ann", "Ann hires")
    scenarios.wait(2s)
    theirs = lose_answers()
    expect finish_with(app, each(ctrl_q, ctrl_c)) == 1
    expect app.terminal_output().contains(`"name": "Ann"`) and read_file("ann.json") == theirs
  })
}

// ---- Writing the agreement ----

test "the agreement is written, and a later revision replaces it after asking" with scenarios {
  with_office(() => {
    // Typing ahead doesn't lose the write.
    expect finish_with(start(), "{all_answers}{ctrl_s}{ctrl_q}") == 0
    expect agreement_text()
      == "Agreement\n\nAnn hires us, at the fee in clause 1.\n\n1. Fee\n\nThe fee is twenty dollars ($20.00).\n"

    app = start()
    press(app, "\rBo{ctrl_s}", "Replace the agreement?")
    press(app, "\rn", "The agreement is complete.")
    expect agreement_text().contains("Ann hires")
    press(app, "{ctrl_s}y", "Written to ann.txt.")
    expect agreement_text().contains("Ann and Bo hire us")

    // It needn't ask about its own text.
    press(app, "b", "The agreement is complete.")
    press(app, ctrl_s, "Written to ann.txt.")
    expect agreement_text().contains("Ann and Bob hire us")
    expect finish_with(app, ctrl_q) == 0
  })
}

test "nothing is written while a blank is empty or a reference is broken" with scenarios {
  with_office(() => {
    app = start()
    (keys, field) =
      each(("Ann\r\rn\r\rn", "An amount"), ("Ann\r\rn\r20\ry", "›! (\u{a0})\u{a0}yes"))
    press(app, "{keys}{ctrl_s}", "Not written: 1 field needs attention.")
    expect screen(app).contains(field) and read_file("ann.txt") is none
  })
}

test "it says so if the agreement is behind the answers" with scenarios {
  with_office(() => {
    app = start()
    is_behind = each(false, true)
    expect finish_with(app, "{all_answers}{ctrl_s}{if is_behind { "y" } else { "" }}{ctrl_q}") == 0
    expect app.terminal_output().contains("hasn't been written") == is_behind
  })
}

test "no agreement is written from answers that their file has lost" with scenarios {
  with_office(() => {
    app = start()
    press(app, all_answers, "The agreement is complete.")
    scenarios.wait(2s)
    theirs = lose_answers()
    press(app, ctrl_s, "changed by someone else")
    expect finish_with(app, ctrl_q) == 1 and app.terminal_output().contains(`"parties"`)
    expect read_file("ann.txt") is none and read_file("ann.json") == theirs
  })
}

test "the agreement never overwrites the template or the answers" with scenarios {
  with_office(() => {
    expect run_command("terms.txt ann.json ./terms.txt")
      == CommandResult { exit_code: 1, stderr: "drafter: the agreement needs a file of its own\n" }

    app = start_command("terms.txt ann.json ./ann.json", has_terminal: true)
    press(app, "", "Questions")
    press(app, "{all_answers}{ctrl_s}", "Not written: the agreement needs a file of its own")
    expect saved_client() == "Ann"
  })
}

// ---- Choices ----

test "an option that's typed in full replaces the one from the last run" with scenarios {
  with_office(() => {
    write_file("terms.txt", "? days 1/10/14 How long?\n\n\{days}")
    for typed in ["14", "1", "1", "10"] {
      app = start()
      press(app, typed, "(●)\u{a0}{typed} ")
      expect finish_with(app, ctrl_q) == 0
      expect (read_file("ann.json") else "").contains("\"{typed}\"")
    }
  })
}

test "a state that isn't on the list leaves nothing picked, even in the next run" with scenarios {
  with_office(() => {
    write_file("terms.txt", "? state Kansas/Texas/Virginia Where?\n\nThe law of \{state} applies.")
    write_file("ann.json", `{"typed":{"state":"Kansas"}}`)
    first = start()
    press(first, "Vermont", "Vermont")
    press(first, ctrl_s, "Not written: 1 field needs attention.")
    expect not screen(first).contains("●") and finish_with(first, ctrl_q) == 0

    second = start()
    press(second, ctrl_s, "Not written: 1 field needs attention.")
    expect not screen(second).contains("●") and read_file("ann.txt") is none
  })
}

// ---- Names ----

const signers = "? c parties Who?\n\n\{c} \{c: signs|sign}."

test "a paste makes one name, with spaces for its tabs and line breaks" with scenarios {
  with_office(() => {
    write_file("terms.txt", signers)
    expect written_after(start(), paste("Ann\tLee\nJr")) == "Ann Lee Jr signs.\n"
    expect saved_answers()?.rows_for("c").map(party => party.name) == ["Ann Lee Jr"]
  })
}

test "a name that's only a no-break space is a spare row, and not a party" with scenarios {
  with_office(() => {
    write_file("terms.txt", signers)
    write_file("ann.json", `{"parties":{"c":[{"name":"Ann"},{"name":"\u00a0"},{"name":"Bo"}]}}`)
    app = start()
    press(app, "", "The agreement is complete.")
    expect screen(app)
        .lines()
        .filter_map(line => line.char_list().get(2))
        .filter(mark => mark is '✓' | '+')
      == ['✓', '+', '✓', '+']
    expect written_after(app, "") == "Ann and Bo sign.\n"
  })
}

// ---- Pronouns ----

const consent = "? client parties Who?\n\n\{client} gives \{client their} consent."
const signing = "? client parties Who?\n\n\{client} signs for \{client themselves}."

// Starts from answers that were saved for Ann Lee, with the cursor on her name.
fn with_ann_lee(text: Str = consent, pronoun: Str = "she", scene: fn(HostProcess)) {
  with_office(() => {
    write_file("terms.txt", text)
    write_file(
      "ann.json",
      `{"parties":{"client":[{"name":"Ann Lee","pronoun":"` + pronoun + `"}]}}`,
    )
    scene(start())
  })
}

fn expect_pronoun_needed(app: HostProcess, name: Str) {
  press(app, ctrl_s, "Not written: 1 field needs attention.")
  expect screen(app).contains("Which pronoun for {name}?") and not screen(app).contains("●")
  expect read_file("ann.txt") is none
}

test "a pronoun that's typed in full is the one in the agreement" with scenarios {
  with_office(() => {
    (typed, word) =
      each(("she", "her"), ("SHE", "her"), ("they", "their"), ("it", "its"), ("he", "his"))
    write_file("terms.txt", consent)
    expect finish_with(start(), "Ann Lee\r\r{typed}{ctrl_s}{ctrl_q}") == 0
    expect agreement_text() == "Ann Lee gives {word} consent.\n"
  })
}

test "a word that starts no pronoun leaves none picked" with scenarios {
  with_ann_lee(signing, "they", app => {
    press(app, "\t\t", "Type an option")
    app.type_text(each("her", "she/her", "him", "his"))
    expect_pronoun_needed(app, "Ann Lee")
  })
}

test "a space or a mended slip doesn't change a pronoun" with scenarios {
  (keys, word) = each(
    ("she ", "herself"),
    ("sg{backspace}he", "herself"),
    ("x{backspace}", "themselves"),
    ("{backspace}", "themselves"),
  )
  with_ann_lee(signing, "they", app => {
    press(app, "\t\t", "Type an option")
    expect written_after(app, keys) == "Ann Lee signs for {word}.\n"
  })
}

test "a changed name has no pronoun until one is picked, even in the next run" with scenarios {
  with_ann_lee(first => {
    first.type_text("{left.repeat(4)}{backspace.repeat(3)}Bob")
    expect_pronoun_needed(first, "Bob Lee")
    expect finish_with(first, ctrl_q) == 0

    second = start()
    expect_pronoun_needed(second, "Bob Lee")
    expect finish_with(second, "he{ctrl_s}{ctrl_q}") == 0
    expect agreement_text() == "Bob Lee gives his consent.\n"
  })
}

test "changing a name back doesn't bring its pronoun back" with scenarios {
  with_ann_lee(app => {
    app.type_text("s{backspace}")
    expect_pronoun_needed(app, "Ann Lee")
  })
}

test "a changed name loses its pronoun while that isn't being asked" with scenarios {
  with_ann_lee(app => {
    press(app, "\tBo{up}ds", "Ann Leeds and Bo gives their")
    app.type_text("\t{backspace.repeat(2)}")
    expect_pronoun_needed(app, "Ann Leeds")
  })
}

test "a pronoun outlasts the cursor's moves, outer spaces and other parties" with scenarios {
  with_ann_lee(app => {
    keys = each("{left}{right} \t{up}", "\tBo\t{up}b{backspace.repeat(3)}")
    expect finish_with(app, "{keys}{ctrl_s}{ctrl_q}") == 0
    expect agreement_text() == "Ann Lee gives her consent.\n"
  })
}

// ---- Dates ----

const dated = "? start date When?\n\nOn \{start}."

test "a year before 1000 is refused as February 30 is, and stays as it was typed" with scenarios {
  with_office(() => {
    typed = each("2027-02-30", "0027-03-01", "March 1, 0027", "31 Dec 0999", "0000-01-01")
    write_file("terms.txt", dated)
    app = start()
    press(app, "{typed}{ctrl_s}", "Not written: 1 field needs attention.")
    expect finish_with(app, ctrl_q) == 0 and read_file("ann.txt") is none
    press(start(), "", "›! {typed}")
  })
}

test "any year from 1000 to 9999 is written, however unlikely" with scenarios {
  with_office(() => {
    (typed, written) = each(
      ("1000-01-01", "January 1, 1000"),
      ("31 Dec 1899", "December 31, 1899"),
      ("9999-12-31", "December 31, 9999"),
    )
    write_file("terms.txt", dated)
    expect finish_with(start(), "{typed}{ctrl_s}{ctrl_q}") == 0
    expect agreement_text() == "On {written}.\n"
  })
}

// ---- Worked-out amounts and schedules ----

const price_keys = "4,999.99\ry\r50\ry\r3\r2027-12-31"

const price_agreement = """
  1. Price

  You owe two thousand four hundred ninety-nine dollars and ninety-nine cents ($2,499.99).

  2. Deposit

  You have paid fifty percent (50%), which is $2,500.00.

  3. Installments

  Payment 1 of 3: $833.33, due December 31, 2027
  Payment 2 of 3: $833.33, due January 31, 2028
  Payment 3 of 3: $833.33, due February 29, 2028
  Total: $2,499.99

  """

// Answers every field, and starts again with the cursor on the first.
fn with_price(text: Str = samples.price, saved: Str = `{}`, scene: fn(HostProcess)) {
  with_office(() => {
    write_file("terms.txt", text)
    write_file("ann.json", saved)
    expect finish_with(start(), "{price_keys}{ctrl_q}") == 0
    scene(start())
  })
}

test "a deposit, a balance and its payments are worked out, and not saved" with scenarios {
  with_price(app => {
    press(app, "\t\t", "Payment 3 of 3: $833.33")
    expect ["1. Price", "2. Deposit", "3. Installments"].all(text => screen(app).contains(text))
    expect written_after(app, "") == price_agreement
    expect saved_answers()?.typed.keys()
      == ["fee", "takes_deposit", "share", "in_parts", "count", "first"]
  })
}

test "dropping the deposit changes the payments, and keeps the share for later" with scenarios {
  with_price(app => {
    text = written_after(app, "\tn")
    expect not screen(app).contains("What share?")
    expect text.contains("($4,999.99).\n\n2. Installments\n\nPayment 1 of 3: $1,666.67,")
    expect text.contains("2 of 3: $1,666.66,") and text.contains("3 of 3: $1,666.66,")
    expect finish_with(app, ctrl_q) == 0

    again = start()
    press(again, "\ty{ctrl_s}y", "Written to ann.txt.")
    expect agreement_text() == price_agreement
  })
}

test "a saved answer with a worked-out amount's name is kept, and ignored" with scenarios {
  with_price(saved: `{"typed":{"deposit":"9,000"}}`, app => {
    text = written_after(app, "{erase}1,000.01")
    expect text.contains("which is $500.01.") and text.contains("five hundred dollars ($500.00).")
    expect ["1 of 3: $166.67,", "2 of 3: $166.67,", "3 of 3: $166.66,"].all(
      part => text.contains(part)
    )
    expect finish_with(app, ctrl_q) == 0 and saved_answers()?.typed.get("deposit") == "9,000"
  })
}

test "a field that breaks a reference and a sum only speaks of the reference" with scenarios {
  with_office(() => {
    write_file(
      "terms.txt",
      """
        ? on yes/no Keep fee?
        ? fee dollars Fee?
        ? rest = fee [if not on: - $10]

        # Fee \{#fee} [if on]
        Text.
        # Rest
        Pay \{rest}. See clause \{#fee}.
        """,
    )
    app = start()
    press(app, "n\t5{ctrl_s}", "Not written: 2 fields need attention.")
    expect questions_panel(app).ends_with(
      "no Clause 1 refers to a clause that this answer leaves out. Fee? ›! 5 rest would be below zero."
    )
    expect read_file("ann.txt") is none
    expect written_after(app, "{up}y").ends_with("\n\nPay $5.00. See clause 1.\n")
  })
}

test "a balance of zero is written, unless it's in installments" with scenarios {
  with_price(app => {
    expect written_after(app, "\t\t{erase}100\tn").contains("You owe zero dollars ($0.00).")
  })
}

test "payments may be quarterly or weekly, and there may be just one" with scenarios {
  (interval, keys, dates) = each(
    ("quarterly", "\t{erase}2027-11-30", "November 30, 2027; February 29, 2028; May 30, 2028"),
    ("weekly", "\t{erase}2027-11-30", "November 30, 2027; December 7, 2027; December 14, 2027"),
    ("monthly", "{erase}1", "December 31, 2027"),
  )
  with_price(text: samples.price.replace("monthly", interval), app => {
    text = written_after(app, "\t\t\t\t{keys}")
    expect text.lines().filter_map(line => line.cut_text(", due ").1).join("; ") == dates
    expect text.ends_with("\nTotal: $2,499.99\n")
  })
}

test "a schedule can have 360 payments, and Page Down reaches the last" with scenarios {
  with_price(app => {
    text = written_after(app, "\t\t\t\t{erase}360")
    expect text.contains("Payment 159 of 360: $6.95,")
      and text.contains("Payment 160 of 360: $6.94,")
    expect text.ends_with("due November 30, 2057\nTotal: $2,499.99\n")
    for _ in 0..50 { press(app, page_down, "Payment") }
    press(app, "", "Total: $2,499.99")
  })
}

test "nothing is written while a schedule is faulty, and its fields say why" with scenarios {
  with_price(app => {
    (tabs, typed, notice, reason) = each(
      (4, "0", "1 field needs", "There can be 1 to 360 payments."),
      (4, "361", "1 field needs", "There can be 1 to 360 payments."),
      (2, "100", "5 fields need", "A payment would be zero."),
      (5, "9999-11-01", "5 fields need", "A payment would be after 9999."),
    )
    press(app, "{"\t".repeat(tabs)}{erase}{typed}{ctrl_s}", "Not written: {notice} attention.")
    expect screen(app).contains(reason) and read_file("ann.txt") is none
  })
}

// ---- Round payments ----

const round_schedule = `{fee in count round monthly payments from first}`

// Fills in a fee of 1,000, a count of 3 and a first date, and leaves the cursor on that date.
fn with_payments(clause: Str = round_schedule, keys: Str = "1,000\r3\r", scene: fn(HostProcess)) {
  with_office(() => {
    asked = "? fee dollars Fee?\n? count number How many?\n? first date First due?"
    write_file("terms.txt", "{asked}\n\n# Payments\n{clause}\n")
    app = start()
    press(app, "{keys}2027-01-31", "2027-01-31")
    scene(app)
  })
}

// Returns the amounts and the dates of the agreement's payments.
fn payments_in(text: Str) -> (List<Text>, List<Text>) {
  found = text.lines().filter_map(line => line.cut_text(", due ").1.map(due => (line, due)))
  (
    found.map(((line, _)) => Text(line.words().get(4)?.trim_suffix(",") else "")),
    found.map(((_, due)) => Text(due)),
  )
}

test "round payments are in whole dollars, and ask what any schedule does" with scenarios {
  with_payments(app => {
    expect ["Fee?", "How many?", "First due?"].all(prompt => screen(app).contains(prompt))
    expect written_after(app, "") == """
      1. Payments

      Payment 1 of 3: $334.00, due January 31, 2027
      Payment 2 of 3: $333.00, due February 28, 2027
      Payment 3 of 3: $333.00, due March 31, 2027
      Total: $1,000.00

      """
  })
}

test "round payments are equal if they can be" with scenarios {
  (fee, share) = each(("1,200.00", "$400.00"), ("3", "$1.00"))
  with_payments(keys: "{fee}\r3\r", app => {
    expect payments_in(written_after(app, "")).0 == [share, share, share]
  })
}

test "there may be just one round payment" with scenarios {
  with_payments(keys: "1,000\r1\r", app => {
    expect written_after(app, "")
      == "1. Payments\n\nPayment 1 of 1: $1,000.00, due January 31, 2027\nTotal: $1,000.00\n"
  })
}

test "spare dollars go one each to the earliest payments" with scenarios {
  with_payments(keys: "5,000\r12\r", app => {
    text = written_after(app, "")
    expect payments_in(text).0.join(" ") == ("$417.00 ".repeat(8) + "$416.00 ".repeat(4)).trim()
    expect text.ends_with("due December 31, 2027\nTotal: $5,000.00\n")
  })
}

test "round payments may be in pounds or euros, and quarterly or weekly" with scenarios {
  (clause, shares, days) = each(
    (
      `{£250 in 4 round quarterly payments from first}`,
      "£63.00 £63.00 £62.00 £62.00",
      "January 31, 2027; April 30, 2027; July 31, 2027; October 31, 2027",
    ),
    (
      `{€100 in 3 round weekly payments from first}`,
      "€34.00 €33.00 €33.00",
      "January 31, 2027; February 7, 2027; February 14, 2027",
    ),
  )
  with_payments(clause, keys: "", app => {
    (paid, due) = payments_in(written_after(app, ""))
    expect paid.join(" ") == shares and due.join("; ") == days
  })
}

test "round payments add up to a worked-out amount, even one with cents" with scenarios {
  (fee, shares, total) = each(
    ("8,000", "$934.00 $934.00 $933.00 $933.00 $933.00 $933.00", "$5,600.00"),
    ("8,001", "$934.70 $934.00 $933.00 $933.00 $933.00 $933.00", "$5,600.70"),
  )
  clause = "{round_schedule.replace("fee", "balance")}\n\n? balance = fee - 30% of fee"
  with_payments(clause, keys: "{fee}\r6\r", app => {
    text = written_after(app, "")
    expect payments_in(text).0.join(" ") == shares and text.ends_with("\nTotal: {total}\n")
  })
}

test "each field says that a round payment would be zero, and nothing is written" with scenarios {
  with_payments(keys: "2\r3\r", app => {
    press(app, ctrl_s, "Not written: 3 fields need attention.")
    expect screen(app).count("A payment would be zero.") == 3 and read_file("ann.txt") is none
  })
}

test "only the count is marked for too many round payments" with scenarios {
  with_payments(keys: "1,000\r361\r", app => {
    press(app, ctrl_s, "Not written: 1 field needs attention.")
    expect screen(app).count("There can be 1 to 360 payments.") == 1
    expect read_file("ann.txt") is none
  })
}

test "a schedule without round shares out cents, even with a count named round" with scenarios {
  (clause, count, shares) = each(
    (`{fee in count monthly payments from first}`, 3, "$333.34 $333.33 $333.33"),
    ("\{fee in round monthly payments from first}\n\n? round number Rounds?", 2, "$500.00 $500.00"),
  )
  with_payments(clause, keys: "1,000\r{count}\r", app => {
    expect payments_in(written_after(app, "")).0.join(" ") == shares
  })
}
