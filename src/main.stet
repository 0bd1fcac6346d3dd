// drafter TEMPLATE ANSWERS AGREEMENT
//
// Asks what the template needs, writes the agreement, and keeps the answers for a later revision.
import cli
import io
import screen_io { ScreenIo }
import system
import terminal
import extra/term_ui as ui
import ./agreement
import ./answer_file { AnswerFile }
import ./answers { Answers }
import ./interview { Interview }
import ./plain_file
import ./template { Template }
import ./view { App }

// All that's ever written is the agreement and the answers, each to the file that the command line
// gave for it. The claims on `update` say which agreement is written, and when.
claim never uses files except [files.read, io.save, AnswerFile.save]
claim never uses io.save except [update]

claim before io.save(path, _) {
  any cli.read<Options>(_) returned options { path == options.agreement.path() }
}

claim before AnswerFile.save(_, path, _) {
  any cli.read<Options>(_) returned options { path == options.answers.path() }
}

// Drafts an agreement from a template, by asking only what the chosen clauses need.
data Options {
  template: cli.File,   // the agreement's text, with its questions and marks
  answers: cli.File,    // where the answers are kept; if it exists, they're revised
  agreement: cli.File,  // where the finished agreement is written
}

Options is cli.Cli {
  template as "TEMPLATE", answers as "ANSWERS", agreement as "AGREEMENT"
}

type Failure { message: LogLine }
type State { app: App, file: AnswerFile, written: Written? = none }

// The agreement that this run last wrote, and the answers that it came from.
type Written { text: Text, given: Answers }

const save_interval = 500ms

// How long the program has to finish after a signal such as SIGTERM.
const time_to_stop = 5s

// The interview goes on after a failure, and the save is tried again.
fn autosave(path: Path, edit state: State) {
  if state.file.holds(state.app.interview.given) {
    state.app.warning = none
  } else if ui.every("save", save_interval) {
    state.file.save(path, state.app.interview.given) catch e {
      state.app.warning = "Answers not saved: {e}"
    }
  }
}

type OutputIsInput {}

OutputIsInput is Shown {
  fn text(self) -> LogLine { "the agreement needs a file of its own" }
}

fn check_output(options: Options) {
  output = options.agreement.path()
  if io.is_same_file(output, options.template.path())
      or io.is_same_file(output, options.answers.path()) {
    fail OutputIsInput {}
  }
}

fn write_agreement(options: Options, edit state: State, may_replace: Bool) {
  given = state.app.interview.given
  text = agreement.finish(state.app.interview.source, given) else return state.app.show_gap()

  // The answers go first, so that every agreement can be revised. That may create their file.
  state.file.save(options.answers.path(), given)
  check_output(options)

  path = options.agreement.path()
  if not may_replace and holds_other_text(path, [text, state.written?.text else text]) {
    state.app.writing = :confirming(options.agreement.text())
    return
  }

  io.save(path, text)
  state.written = Written { text, given }
  state.app.report("Written to {options.agreement.text()}.", is_failure: false)
}

fn holds_other_text(path: Path, ours: [Text]) -> Bool {
  found = plain_file.read(path) else return false
  not ours.any(text => text.bytes == found)
}

// The files come first, so that the screen shows how they fared.
fn update(options: Options, edit state: State) {
  spec shown = old state.app.interview

  // It's the agreement for the answers that are in the form now, and only if the user asked for it.
  claim before io.save(_, contents) {
    old state.app.writing is :requested(_)
      and agreement.finish(shown.source, shown.given) is some(text)
      and contents == text.bytes
  }

  // Those very answers have been saved first.
  claim before io.save(_, _) {
    last AnswerFile.save(_, path, saved) returned _
      and path == options.answers.path()
      and saved == shown.given
  }

  // It doesn't go over the template or the answers.
  claim before io.save(path, _) {
    io.is_same_file(path, options.template.path()) returned false
      and io.is_same_file(path, options.answers.path()) returned false
  }

  // Unless the user has agreed, it replaces only the same text, or what this run last wrote.
  claim before io.save(path, contents) {
    old state.app.writing is :requested(true)
      or (any io.read(read) failed problem { read == path and problem.reason is :missing })
      or any io.read(read) returned found {
        read == path
          and (found == contents or (old state.written is some(ours) and found == ours.text.bytes))
      }
  }

  // It only reads plain files, since waiting for a pipe or a terminal would freeze the screen.
  claim before io.read(path) {
    any io.stat(checked) returned found { checked == path and found?.kind is none | some(:file) }
  }

  // What it remembers having written, it did write.
  claim state.written == old state.written
    or (state.written is some(ours) and io.save(_, ours.text.bytes) returned _)

  if state.app.writing is :requested(may_replace) {
    write_agreement(options, edit state, may_replace) catch e {
      state.app.report("Not written: {e}", is_failure: true)
    }
  }

  autosave(options.answers.path(), edit state)
  view.show(edit state.app)
}

// This is apart from `run_on_screen` so that a proof can follow one closure at a time.
fn run_view(options: Options, edit state: State, screen: terminal.Screen) -> ui.Ending {
  claim before io.save(path, _) { path == options.agreement.path() }
  claim before AnswerFile.save(_, path, _) { path == options.answers.path() }

  with ScreenIo = screen.io() {
    ui.run(edit state, (edit draft, edit provider) => with ui.View = edit provider {
      update(options, edit draft)
    })
  }
}

// Takes over the terminal, runs the view until it ends, and then puts the terminal back.
fn run_on_screen(options: Options, edit state: State) -> ui.Ending {
  claim before io.save(path, _) { path == options.agreement.path() }
  claim before AnswerFile.save(_, path, _) { path == options.answers.path() }

  (ending, received) =
    terminal.full_screen(time_to_stop, screen => run_view(options, edit state, screen))

  // If a signal stopped the program, it exits by that signal once main has returned.
  if received is some(signal) { Signals.exit_with_signal(signal) }
  ending
}

fn read_template(path: Path) -> Template {
  text = io.read_text(path) catch e { fail Failure { message: "can't read the template: {e}" } }
  template.parse(text) catch e {
    fail Failure { message: "line {e.line} of the template: {system.unquoted_line(e.message)}" }
  }
}

fn run(options: Options) -> ui.Ending {
  claim before io.save(path, _) { path == options.agreement.path() }
  claim before AnswerFile.save(_, path, _) { path == options.answers.path() }

  source = read_template(options.template.path())
  check_output(options) catch e { fail Failure { message: "{e}" } }
  file = AnswerFile.load(options.answers.path()) catch e {
    fail Failure { message: "can't read the answers: {e}" }
  }

  var state = State { app: App { interview: Interview(source, file.saved) }, file }
  ending = run_on_screen(options, edit state) catch e {
    fail Failure { message: "can't use the terminal: {e}" }
  }

  given = state.app.interview.given
  state.file.save(options.answers.path(), given) catch e {
    Console.print(answer_file.encode(given))
    fail Failure { message: "can't save the answers, so they're printed above: {e}" }
  }

  if given != (state.written?.given else file.saved) {
    Log.line("drafter: the answers are saved, but the agreement hasn't been written with them")
  }

  ending
}

fn main() -> u8 {
  options = cli.read<Options>("drafter") catch e { return cli.report(e) }
  ending = run(options) catch failure { return io.report(1, "drafter: {failure.message}") }
  match ending {
    :quit => 0
    :interrupted => 130  // as a shell reports Ctrl-C
  }
}
