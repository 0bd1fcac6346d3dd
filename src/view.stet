// What the screen shows, and what each key does.
import extra/term_ui as ui
import extra/tui { Run, Style }
import ./answers { Answers }
import ./form { Field }
import ./interview { Interview }
import ./preview

pub data App {
  interview: Interview,
  is_reading: Bool = false,
  writing: Writing = :idle,
  // How the last attempt to write went. It's shown until an answer changes.
  notice: Notice? = none,
  // Why the answers aren't saved.
  warning: Text? = none,
}

// The view only asks for the agreement to be written, and main writes it.
pub type Writing = idle | requested(may_replace: Bool) | confirming(file: Text)
pub data Notice { text: Text, is_failure: Bool, given: Answers }

pub fn App.report(edit self, text: Str, is_failure: Bool) {
  @writing = :idle
  @notice = Notice { text, is_failure, given: @interview.given }
}

// Takes the user to a field that's holding the agreement up.
pub fn App.show_gap(edit self) {
  @is_reading = false
  if @interview.current()?.is_settled() == true { @interview.move_to_open() }
  @report("Not written: {attention(@interview.open_count())}", is_failure: true)
}

fn attention(count: Size) -> Text { "{count.with_noun("field needs", "fields need")} attention." }

const dim = Style { dim: true }
const success = Style { color: :green }
const alarm = Style { color: :red }

pub fn show(edit app: App) {
  is_confirming = app.writing is :confirming(_)
  if app.is_reading {
    whole_draft(app.interview)
  } else {
    ui.with_size((columns, rows) => ui.row(height: :fill, () => {
      questions(edit app.interview, room_for_options(columns, rows))
      affected_text(app.interview)

      // A page is the rows inside the border, less one that stays in view.
      if not is_confirming { form_shortcuts(edit app.interview, page: max(rows - 3, 1)) }
    }))
  }

  status_line(app)
  ui.label(if app.is_reading { reading_keys } else { form_keys }, style: dim)
  if ui.is_pressed(:char('p'), mods: :ctrl) { app.is_reading = not app.is_reading }
  if app.is_reading and ui.is_pressed(:escape) { app.is_reading = false }
  if ui.is_pressed(:char('q'), mods: :ctrl) { ui.quit() }
  if ui.is_pressed(:char('s'), mods: :ctrl) { app.writing = :requested(may_replace: false) }
  if app.writing is :confirming(file) { replace_dialog(edit app, file) }
}

fn replace_dialog(edit app: App, file: Str) {
  ui.dialog("replace", "Replace the agreement?", gap: 1, () => {
    ui.text("{file} already has different text. Any edits that were made there will be lost.")
    if ui.is_pressed(:char('y'), help: "replace it") { app.writing = :requested(may_replace: true) }
    if ui.is_pressed(:char('n'), help: "keep it") or ui.is_pressed(:escape) { app.writing = :idle }
    ui.key_help()
  })
}

const form_keys = "↑↓ move  ^N next gap  PgDn/PgUp scroll  ^P read all  ^S write  ^Q quit"
const reading_keys = "↑↓ PgDn/PgUp scroll  Esc back to the form  ^S write  ^Q quit"

fn status_line(app: App) {
  if app.warning is some(warning) { return ui.text(warning, style: alarm) }
  if app.notice is some(notice) and notice.given == app.interview.given {
    return ui.text(notice.text, style: if notice.is_failure { alarm } else { success })
  }

  open = app.interview.open_count()
  if open == 0 {
    ui.label("The agreement is complete. Press Ctrl-S to write it.", style: success)
  } else {
    ui.label(attention(open))
  }
}

const questions_percent = 45

data Room { columns: Int, rows: Int }

// The panel's border, its scroll bar and a field's mark take six columns. The border, a long prompt
// and the hint take six rows.
fn room_for_options(columns: Int, rows: Int) -> Room {
  Room { columns: max(columns * questions_percent / 100 - 6, 1), rows: rows - 6 }
}

fn questions(edit state: Interview, room: Room) {
  ui.panel("Questions", width: :percent(questions_percent), height: :fill, () => {
    if state.fields.is_empty() { return ui.text("This template asks nothing.") }

    // An answer changes the fields, so it's applied once the list has been drawn.
    var typed: Text? = none
    selected = ui.list("fields", state.fields.size, state.position, takes_focus: false, at => {
      if field_row(state, at, room) is some(value) { typed = value }
    })

    if typed is some(value) { state.answer(as_one_line(value)) }
    state.move_to(selected)
  })
}

// An answer is one line, whatever is pasted into it.
fn as_one_line(typed: Str) -> Text { typed.replace("\n", " ").replace("\t", " ") }

fn form_shortcuts(edit state: Interview, page: Int) {
  is_choice = state.current() is some(field) and field.is_choice()
  ui.intercept_keys(event => {
    if is_choice and choice_key(edit state, event) { return true }

    state.end_spelling()
    match event {
      :key(:enter, :plain) => accept(edit state)
      :key(:tab, :plain) => state.move_to(state.position + 1)
      :key(:tab, :shift) => if state.position > 0 { state.move_to(state.position - 1) }
      :key(:char('n'), :ctrl) => state.move_to_open()
      :key(:page_down, _) => ui.scroll_by(text_name(state), page)
      :key(:page_up, _) => ui.scroll_by(text_name(state), -page)
      else => return false
    }

    true
  })
}

// Returns false if a choice has no use for the key.
fn choice_key(edit state: Interview, event: tui.Event) -> Bool {
  match event {
    // Only a plain Space can be part of a spelling, and it never starts one.
    :key(:char(' '), mods) if mods is not :plain or not state.is_spelling() => state.choose()
    :key(:right, _) => state.choose()
    :key(:left, _) => state.choose(is_backward: true)
    :key(:char(char), :plain) => state.spell(:char(char))
    // Some terminals send Ctrl-H for Backspace.
    :key(:backspace, :plain) | :key(:char('h'), :ctrl) => state.spell(:backspace)
    else => return false
  }

  true
}

// Enter stays on an answer that can't be used, and goes back to the first gap from the last field.
fn accept(edit state: Interview) {
  if state.current()?.status == :invalid { return }
  if state.position + 1 < state.fields.size {
    state.move_to(state.position + 1)
  } else {
    state.move_to_open()
  }
}

// Returns the field's new value if the user has just edited it.
fn field_row(state: Interview, at: Size, room: Room) -> Text? {
  field = state.fields[at]
  if prompt(field, state) is some(words) { ui.text(words, style: Style { bold: true }) }

  // This is above the options, since a long list of them may fill the panel.
  if state.unmatched(field) is some(typed) { ui.text("“{typed}” starts no option.", style: alarm) }

  before = field.value(state.given)
  var value = copy before
  is_current = at == state.position
  ui.row(() => {
    mark_label(field, is_current)
    if field.is_choice() {
      ui.text(option_row(field.options(), value, room), width: :fill)
    } else {
      text_field(field, at, is_current, edit value)
    }
  })

  note_below(field, is_current, state)
  if value == before { none } else { value }
}

fn mark_label(field: Field, is_current: Bool) {
  (mark, style) = status_mark(field)
  ui.label("{if is_current { "›" } else { " " }}{mark} ", style: style, width: :fixed(3))
}

// Only the field under the cursor takes keys.
fn text_field(field: Field, at: Size, is_current: Bool, edit value: Text) {
  if is_current {
    name = "{field.question.name} {at}"
    _ = ui.text_input(name, edit value, placeholder: placeholder(field), max_rows: 5)
    ui.autofocus(name)
  } else if value.is_empty() {
    ui.label(placeholder(field), style: dim, width: :fill)
  } else {
    ui.label(value, width: :fill)
  }
}

// Says what's holding the answer up, or else gives a hint under the cursor.
fn note_below(field: Field, is_current: Bool, state: Interview) {
  if field.status is :conflict(conflict) and field.part is :answer | :name(0) {
    place = preview.place_of(state, conflict.referrer)
    ui.text("{place} refers to a clause that this answer leaves out.", style: alarm)
  } else if field.status is :faulty(fault) {
    ui.text("{fault.reason()}.", style: alarm)
  } else if is_current {
    ui.text(hint(field), style: if field.status is :invalid { alarm } else { dim })
  }
}

// The names after the first share its prompt.
fn prompt(field: Field, state: Interview) -> Text? {
  match field.part {
    :answer | :name(0) => field.question.prompt
    :name(_) => none
    :pronoun => {
      parties = state.given.parties_for(field.question.name) else panic("there's a sole party")
      "Which pronoun for {parties[0].name}?"
    }
  }
}

fn status_mark(field: Field) -> (Text, Style) {
  match field.status {
    :answered => ("✓", success)
    :optional => ("+", dim)
    :missing => ("•", Style { color: :yellow })
    :invalid | :conflict(_) | :faulty(_) => ("!", alarm)
  }
}

// If the options don't all fit, this shows the page that has the pick, and says so.
fn option_row(options: [Text], chosen: Str, room: Room) -> Text {
  widest = "( ) ".size + (options.map(option => option.size).max() else 0)
  per_row = max((room.columns + 2) / (widest + 2), 1)
  per_page = per_row * max(room.rows / widest.ceil_div(room.columns), 1)
  if options.size <= per_page { return buttons(options, chosen) }

  first = (options.find(chosen) else 0) / per_page * per_page
  page = options[first..].first_items(per_page)
  "{buttons(page, chosen)}\n{first + 1} to {first + page.size} of {options.size} options"
}

fn buttons(options: [Text], chosen: Str) -> Text {
  options
    .map(option => "({if option == chosen { "●" } else { "\u{a0}" }})\u{a0}{option}")
    .join("  ")
}

fn placeholder(field: Field) -> Text {
  if field.status is :optional { "another name" } else { "" }
}

fn hint(field: Field) -> Text {
  match field.question.kind {
    _ if field.is_choice() => "Type an option, or press ← →."
    :text | :parties if field.status is :invalid => "Use letters or digits, and no ___."
    :parties if field.status is :optional => "Leave it empty if that's all."
    :parties if field.status is :answered => "Erase a name to remove it."
    :parties => "One full name on each row."
    :number => "A whole number, such as 30."
    :money(currency) => "An amount, such as {currency.symbol}1,200.50."
    :percent => "From 0 to 100, such as 12.5%."
    :date => "A date, such as March 1, 2027."
    :text | :choice(_) => "Type it as it should read."
  }
}

// Each field's text has its own name, so that it starts from the top.
fn text_name(state: Interview) -> Text { "text {state.position}" }

fn affected_text(state: Interview) {
  ui.panel("Affected text", width: :fill, height: :fill, padding: (1, 0), () => {
    field = state.current() else return
    paragraphs(text_name(state), state, preview.blocks_beside(state, field), field)
  })
}

fn whole_draft(state: Interview) {
  ui.panel("Whole draft", height: :fill, padding: (1, 0), () => {
    paragraphs("draft", state, preview.all_blocks(state), none)
  })
}

fn paragraphs(name: Str, state: Interview, blocks: [Size], field: Field?) {
  ui.scroll_list(name, blocks.size, takes_focus: field is none, at => {
    runs: List<Run> = preview.runs(state, blocks[at], field)
    ui.styled_text(runs)
    if runs.any(run => not run.text.is_empty()) { ui.label("") }
  })
}
