// What a terminal sends for the keys that have no character. The tests write Enter as \r.
pub const up = "\x1b[A"
pub const down = "\x1b[B"
pub const right = "\x1b[C"
pub const left = "\x1b[D"
pub const home_key = "\x1b[H"
pub const end_key = "\x1b[F"
pub const escape = "\x1b"
pub const backspace = "\x7f"
