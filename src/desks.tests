// A desk runs the view with no terminal.
import extra/term_ui as ui
import ./answers { Answers }
import ./interview { Interview }
import ./samples
import ./view { App }

pub data Desk { app: App, session: ui.Session }

pub fn Desk.new(
  text: Str = samples.text,
  given: Answers = Answers {},
  size: (Int, Int) = (80, 24),
) -> Desk {
  Desk {
    app: App { interview: Interview(samples.parsed(text), given) },
    session: ui.Session.new(size),
  }
}

// Starts on a choice such as "yes/no", which has a text field below it.
pub fn Desk.choosing(options: Str, picked: Str = "", size: (Int, Int) = (80, 24)) -> Desk {
  text = "? pick {options} Which?\n? note text Note?\n\n\{pick} \{note}"
  var desk = Desk(text, samples.answered([], "pick={picked}"), size)
  desk.app.interview.move_to(0)
  desk
}

// Returns the text on the screen after these keys are typed.
pub fn Desk.press(edit self, keys: Str) -> Text {
  @session.send_keys(keys)
  frame = @session.render((edit provider) => with ui.View = edit provider { view.show(edit @app) })
  frame.text()
}

// Returns the current field's value after these keys are typed.
pub fn Desk.pick(edit self, keys: Str) -> Text {
  _ = @press(keys)
  @app.interview.current()?.value(@app.interview.given) else panic("there's a field")
}
