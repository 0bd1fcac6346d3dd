// What the characters that are typed on a choice or a pronoun pick. README.md gives the rules.

pub type Key = char(Char) | backspace

// What has been typed on one choice. A spelling starts with its first character, and lasts until
// it's ended or all taken back.
pub type Typing {
  // The keys of the spelling that's under way, and what was picked before the first of them.
  keys: List<Char> = [],
  earlier_pick: Text = "",
  // What the keys last came to. It outlasts them, so that a slip can still be shown.
  reading: Reading = Reading { spelling: "", pick: "" },
}

// `spelling` is what has been typed since the last fresh start. `pick` is empty if there's none.
data Reading { spelling: Text, pick: Text }

pub fn Typing.new() -> Typing { Typing {} }

pub fn Typing.is_under_way(self) -> Bool { not @keys.is_empty() }

// Takes a key while `pick` is picked. Returns the new pick, which is empty if the spelling starts
// no option, or none if there's nothing for Backspace to take back.
pub fn Typing.press(edit self, key: Key, pick: Str, options: [Text]) -> Text? {
  claim if result is some(picked) { picked.is_empty() or starts(@reading.spelling, picked) }

  match key {
    :char(char) => {
      if not @is_under_way() { @earlier_pick = pick }
      @keys.push(char)
    }
    :backspace => _ = try @keys.pop()
  }

  @reading = @read(options)
  @reading.pick
}

pub fn Typing.end(edit self) { @keys.clear() }

// Returns the last spelling if it starts no option, even once it has ended.
pub fn Typing.unmatched(self) -> Text? {
  if @reading.pick.is_empty() and not @reading.spelling.is_empty() {
    @reading.spelling
  } else {
    none
  }
}

// Capitals don't count, a space stands for a hyphen, and spaces at the end are ignored.
spec fn starts(spelling: [u8], option: [u8]) -> Bool {
  every at, byte in spelling {
    (every later in at..spelling.size { spelling[later] == ' ' })
      or (at < option.size
        and option[at].lower_ascii() == if byte == ' ' { '-' } else { byte.lower_ascii() })
  }
}

// It goes through the keys from the start, so taking one back restores the pick from before it.
fn Typing.read(self, options: [Text]) -> Reading {
  claim result.pick.is_empty() or starts(result.spelling, result.pick)

  var spelling = "", pick = copy @earlier_pick
  for key in @keys {
    invariant pick.is_empty() or starts(spelling, pick)

    // No key can mend a spelling that starts no option.
    if key == ' ' or (pick.is_empty() and not spelling.is_empty()) {
      spelling.push_char(key)
    } else if starts_afresh(spelling, key, options) {
      spelling = "{key}"
      pick = next_option(options, pick, spelling) else ""
    } else {
      spelling.push_char(key)
      pick = pick_for(spelling, pick, options) else ""
    }
  }

  Reading { spelling, pick }
}

// Whether the key repeats a first letter, or changes a "y" or an "n" on a yes/no.
fn starts_afresh(spelling: Str, key: Char, options: [Text]) -> Bool {
  longer = "{spelling}{key}".lower_ascii()
  if longer is "yn" | "ny"
      and options.map(option => option.lower_ascii()).sorted() == ["no", "yes"] {
    return true
  }

  longer.size > 1
    and longer.bytes.all(byte => byte.is_letter() and byte == longer[0])
    and not options.any(option => is_start(longer, option))
}

fn pick_for(spelling: Str, pick: Str, options: [Text]) -> Text? {
  // Two options may differ only in their capitals, so an exact match comes first.
  name = as_name(spelling)
  whole = options.find_where(option => option.bytes == name)
    else options.find_where(option => option.equals_no_case_ascii(name))
  if whole is some(at) { return options[at] }

  // A first letter goes round the options, but a later one keeps a pick that still fits.
  if spelling.size > 1 and is_start(name, pick) { return pick }
  next_option(options, pick, name)
}

// Returns the next option that starts so, going round from the pick.
pub fn next_option(options: [Text], pick: Str, start: [u8] = "") -> Text? {
  after = if options.find(pick) is some(at) { at + 1 } else { 0 }
  options[after..].first_where(option => is_start(start, option))
    else options[..after].first_where(option => is_start(start, option))
}

fn is_start(start: [u8], option: Str) -> Bool {
  option.bytes.first_items(start.size).equals_no_case_ascii(start)
}

fn as_name(spelling: Str) -> List<u8> {
  spelling.bytes.map(byte => if byte == ' ' { '-' } else { byte })
}
