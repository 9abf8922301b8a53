// What a terminal sends for the keys that print nothing, and for a click or a paste.

pub const up = "\x1b[A"
pub const down = "\x1b[B"
pub const right = "\x1b[C"
pub const left = "\x1b[D"
pub const home = "\x1b[H"
pub const end = "\x1b[F"
pub const page_down = "\x1b[6~"
pub const shift_tab = "\x1b[Z"
pub const backspace = "\x7f"
pub const delete = "\x1b[3~"

// Send this last or by itself, since Esc and a quick key would mean Alt.
pub const escape = "\x1b"

// Columns and rows count from 1.
pub fn click(column: Int, row: Int) -> Text { "\x1b[<0;{column};{row}M\x1b[<0;{column};{row}m" }

pub fn paste(text: Str) -> Text { "\x1b[200~{text}\x1b[201~" }
