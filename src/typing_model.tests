// A plain model of what keys do on a choice. It takes one key at a time, and keeps every earlier
// state for Backspace.

// `pick` is empty if nothing is picked.
pub data State { spelling: Text = "", pick: Text }
pub data Choice { options: List<Text>, now: State, past: List<State> = [] }

fn as_name(spelling: Str) -> Text { spelling.trim_end().replace(" ", "-") }

pub fn starts(spelling: Str, option: Str) -> Bool {
  option.lower_ascii().starts_with(as_name(spelling).lower_ascii())
}

// The first option after the pick that the spelling starts, going round.
fn Choice.next(self, spelling: Str) -> Text {
  at = @options.find(@now.pick) else -1
  for step in 1..=@options.size {
    option = @options[(at + step) % @options.size]
    if starts(spelling, option) { return option }
  }

  ""
}

fn Choice.after(self, char: Char) -> State {
  (key, longer) = ("{char}", "{@now.spelling}{char}")
  if char == ' ' { return State { spelling: longer, pick: @now.pick } }

  is_repeat = longer.size > 1 and longer.lower_ascii() == key.lower_ascii().repeat(longer.size)
  if is_repeat and char is 'a'..='z' | 'A'..='Z' and @next(longer) == "" and @next(key) != "" {
    return State { spelling: key, pick: @next(key) }
  }

  if @options == ["yes", "no"] and longer.lower_ascii() is "yn" | "ny" {
    return State { spelling: key, pick: @next(key) }
  }

  name = as_name(longer)
  wholes = @options.filter(option => option == name)
    + @options.filter(option => option.lower_ascii() == name.lower_ascii())
  if wholes.first() is some(whole) { return State { spelling: longer, pick: whole } }
  is_kept = @now.spelling != "" and starts(longer, @now.pick)
  State { spelling: longer, pick: if is_kept { @now.pick } else { @next(longer) } }
}

pub fn Choice.type_char(edit self, char: Char) {
  if char == ' ' and @now.spelling == "" { return @go_round() }
  @past.push(@now)
  @now = @after(char)
}

pub fn Choice.take_back(edit self) {
  if @past.pop() is some(earlier) { @now = earlier }
}

pub fn Choice.go_round(edit self) { (@now, @past) = (State { pick: @next("") }, []) }
pub fn Choice.end_spelling(edit self) { (@now.spelling, @past) = ("", []) }
