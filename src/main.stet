// drafter TEMPLATE
//
// Asks what the template needs, and shows the agreement as it takes shape.
import cli
import io
import screen_io { ScreenIo }
import system
import terminal
import extra/term_ui as ui
import ./answers { Answers }
import ./interview { Interview }
import ./template { Template }
import ./view { App }

// Drafts an agreement from a template, by asking only what the chosen clauses need.
data Options {
  template: cli.File,  // the agreement's text, with its questions and marks
}

Options is cli.Cli { template as "TEMPLATE" }

type Failure { message: LogLine }

// How long the program has to finish after a signal such as SIGTERM.
const time_to_stop = 5s

// Takes over the terminal, runs the view until it ends, and then puts the terminal back.
fn run_on_screen(edit app: App) -> ui.Ending {
  (ending, received) = terminal.full_screen(time_to_stop, screen => with ScreenIo = screen.io() {
    ui.run(edit app, (edit draft, edit provider) => with ui.View = edit provider {
      view.show(edit draft)
    })
  })

  // If a signal stopped the program, it exits by that signal once main has returned.
  if received is some(signal) { Signals.exit_with_signal(signal) }
  ending
}

fn read_template(path: Path) -> Template {
  text = io.read_text(path) catch e { fail Failure { message: "can't read the template: {e}" } }
  template.parse(text) catch e {
    fail Failure { message: "line {e.line} of the template: {system.unquoted_line(e.message)}" }
  }
}

fn run(options: Options) -> ui.Ending {
  var app = App { interview: Interview(read_template(options.template.path()), Answers {}) }
  run_on_screen(edit app) catch e { fail Failure { message: "can't use the terminal: {e}" } }
}

fn main() -> u8 {
  options = cli.read<Options>("drafter") catch e { return cli.report(e) }
  ending = run(options) catch failure { return io.report(1, "drafter: {failure.message}") }
  match ending {
    :quit => 0
    :interrupted => 130  // as a shell reports Ctrl-C
  }
}
