// What a terminal sends for each key that the tests press.
pub const enter = "\r"
pub const tab = "\t"
pub const shift_tab = "\x1b[Z"
pub const backspace = "\x7f"
pub const escape = "\x1b"
pub const up = "\x1b[A"
pub const down = "\x1b[B"
pub const end_key = "\x1b[F"
pub const f1 = "\x1bOP"
pub const ctrl_end = "\x1b[1;5F"
pub const ctrl_c = "\x03"
pub const ctrl_e = "\x05"
pub const ctrl_f = "\x06"
pub const ctrl_g = "\x07"
pub const ctrl_q = "\x11"
pub const ctrl_s = "\x13"
pub const ctrl_t = "\x14"

// Columns and rows count from 1.
pub fn click(column: Int, row: Int) -> Text { "\x1b[<0;{column};{row}M" }
