// What a terminal sends for each key. Tests write Enter as "\r" and Tab as "\t".
pub const up = "\x1b[A"
pub const down = "\x1b[B"
pub const right = "\x1b[C"
pub const left = "\x1b[D"
pub const home = "\x1b[H"
pub const page_down = "\x1b[6~"
pub const shift_tab = "\x1b[Z"
pub const backspace = "\x7f"
pub const delete = "\x1b[3~"
pub const escape = "\x1b"
pub const f1 = "\x1bOP"

pub const ctrl_space = "\x00"
pub const ctrl_c = "\x03"
pub const ctrl_h = "\x08"
pub const ctrl_l = "\x0c"
pub const ctrl_n = "\x0e"
pub const ctrl_p = "\x10"
pub const ctrl_q = "\x11"
pub const ctrl_s = "\x13"

// These are Ctrl-U, Ctrl-W, Ctrl-Y and Ctrl-_, named for what they do in a text field.
pub const erase = "\x15"
pub const cut_word = "\x17"
pub const put_back = "\x19"
pub const undo = "\x1f"

pub fn alt(key: Str) -> Text { "{escape}{key}" }
pub fn paste(text: Str) -> Text { "\x1b[200~{text}\x1b[201~" }
pub fn click(row: Int) -> Text { "\x1b[<0;5;{row}M\x1b[<0;5;{row}m" }
