// These tests run the real main on a simulated machine.
import extra/tui
import server/scenarios {
  CommandResult, HostProcess, becomes_true, run_command, start_command, write_file,
}
import ./samples

const arguments = "terms.txt"
const quit = "\x11"

fn with_office(scene: fn()) {
  scenarios.run(main, autostart: false, files: [("terms.txt", samples.text)], scene)
}

fn screen(app: HostProcess) -> Text {
  var pane = tui.Pane.new(80, 24, 0)
  _ = pane.push(app.terminal_output().bytes)
  pane.frame(0).text()
}

// Types the keys, and waits for the screen to show the text.
fn press(app: HostProcess, keys: Str, expected: Str) {
  app.type_text(keys)
  expect becomes_true(2s, () => screen(app).contains(expected))
}

fn start() -> HostProcess {
  app = start_command(arguments, has_terminal: true)
  press(app, "", "Questions")
  app
}

fn finish_with(app: HostProcess, keys: Str) -> Int? {
  app.type_text(keys)
  app.wait_for_exit(5s)
}

test "Ctrl-Q quits, and Ctrl-C isn't a success" with scenarios {
  with_office(() => {
    expect finish_with(start(), quit) == 0
    expect finish_with(start(), "\x03") == 130
  })
}

test "a mistake in the template is reported with its line" with scenarios {
  with_office(() => {
    write_file("terms.txt", "# Fees\nSee clause \{#gone}.")
    expect run_command(arguments) == CommandResult {
      exit_code: 1,
      stderr: "drafter: line 2 of the template: no clause is labeled 'gone'\n",
    }
  })
}

test "it says so if there's no terminal" with scenarios {
  with_office(() => {
    result = run_command(arguments)
    expect result.exit_code == 1 and result.stderr.contains("can't use the terminal")
  })
}
