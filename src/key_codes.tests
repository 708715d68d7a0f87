// What a terminal sends for the keys that the tests press.

pub const up = "\x1b[A"
pub const down = "\x1b[B"
pub const right = "\x1b[C"
pub const left = "\x1b[D"
pub const end_key = "\x1b[F"
pub const page_down = "\x1b[6~"
pub const escape = "\x1b"
pub const backspace = "\x7f"
pub const ctrl_c = "\x03"

// Ctrl-U, which empties a field of a form.
pub const erase_field = "\x15"

// A terminal sends these around text that's pasted.
pub const paste_start = "\x1b[200~"
pub const paste_end = "\x1b[201~"
