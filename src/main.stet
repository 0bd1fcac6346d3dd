// drafter TEMPLATE ANSWERS
//
// Asks what the template needs, and keeps the answers for a later revision.
import cli
import io
import screen_io { ScreenIo }
import system
import terminal
import extra/term_ui as ui
import ./answer_file { AnswerFile }
import ./interview { Interview }
import ./template { Template }
import ./view { App }

// Drafts an agreement from a template, by asking only what the chosen clauses need.
data Options {
  template: cli.File,  // the agreement's text, with its questions and marks
  answers: cli.File,   // where the answers are kept; if it exists, they're revised
}

Options is cli.Cli { template as "TEMPLATE", answers as "ANSWERS" }

type Failure { message: LogLine }
type State { app: App, file: AnswerFile }

const save_interval = 500ms

// How long the program has to finish after a signal such as SIGTERM.
const time_to_stop = 5s

// The interview goes on after a failure, and the save is tried again.
fn autosave(path: Path, edit state: State) {
  if state.file.holds(state.app.interview.given) {
    state.app.warning = none
  } else if ui.every("save", save_interval) {
    state.file.save(path, state.app.interview.given) catch e {
      state.app.warning = "Answers not saved: {e}"
    }
  }
}

// Takes over the terminal, runs the view until it ends, and then puts the terminal back.
fn run_on_screen(answers: Path, edit state: State) -> ui.Ending {
  (ending, received) = terminal.full_screen(time_to_stop, screen => with ScreenIo = screen.io() {
    ui.run(edit state, (edit draft, edit provider) => with ui.View = edit provider {
      autosave(answers, edit draft)  // This comes first, so that the screen shows how it went.
      view.show(edit draft.app)
    })
  })

  // If a signal stopped the program, it exits by that signal once main has returned.
  if received is some(signal) { Signals.exit_with_signal(signal) }
  ending
}

fn read_template(path: Path) -> Template {
  text = io.read_text(path) catch e { fail Failure { message: "can't read the template: {e}" } }
  template.parse(text) catch e {
    fail Failure { message: "line {e.line} of the template: {system.unquoted_line(e.message)}" }
  }
}

fn run(options: Options) -> ui.Ending {
  source = read_template(options.template.path())
  answers = options.answers.path()
  file = AnswerFile.load(answers) catch e {
    fail Failure { message: "can't read the answers: {e}" }
  }

  var state = State { app: App { interview: Interview(source, file.saved) }, file }
  ending = run_on_screen(answers, edit state) catch e {
    fail Failure { message: "can't use the terminal: {e}" }
  }

  given = state.app.interview.given
  state.file.save(answers, given) catch e {
    Console.print(answer_file.encode(given))
    fail Failure { message: "can't save the answers, so they're printed above: {e}" }
  }

  ending
}

fn main() -> u8 {
  options = cli.read<Options>("drafter") catch e { return cli.report(e) }
  ending = run(options) catch failure { return io.report(1, "drafter: {failure.message}") }
  match ending {
    :quit => 0
    :interrupted => 130  // as a shell reports Ctrl-C
  }
}
