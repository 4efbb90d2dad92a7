// What a terminal sends for each key that has no character. Enter is "\r", and Tab is "\t".

pub const escape = "\x1b"
pub const backspace = "\x7f"
pub const delete_key = "\x1b[3~"
pub const up_arrow = "\x1b[A"
pub const down_arrow = "\x1b[B"
pub const right_arrow = "\x1b[C"
pub const left_arrow = "\x1b[D"
pub const home_key = "\x1b[H"
pub const end_key = "\x1b[F"
pub const page_up = "\x1b[5~"
pub const page_down = "\x1b[6~"
pub const ctrl_c = "\x03"
pub const ctrl_z = "\x1a"

// Ctrl-U, which empties a prompt.
pub const erase_line = "\x15"

// Ctrl-Space, which only clears the notice, as any key does.
pub const idle_key = "\x00"
