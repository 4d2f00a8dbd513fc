// What a terminal sends for each key that isn't a character, for other tests.
pub const enter = "\r"
pub const escape = "\x1b"
pub const tab = "\t"
pub const shift_tab = "\x1b[Z"
pub const backspace = "\x7f"
pub const delete = "\x1b[3~"

pub const up = "\x1b[A"
pub const down = "\x1b[B"
pub const right = "\x1b[C"
pub const left = "\x1b[D"
pub const home = "\x1b[H"
pub const end = "\x1b[F"
pub const page_up = "\x1b[5~"
pub const page_down = "\x1b[6~"

pub const ctrl_c = "\x03"
pub const ctrl_underscore = "\x1f"

// This is Ctrl-U, which empties a prompt.
pub const clear = "\x15"
