// What a terminal sends for the keys that aren't characters. The tests write Enter as \r.
pub const up = "\x1b[A"
pub const down = "\x1b[B"
pub const right = "\x1b[C"
pub const left = "\x1b[D"
pub const home = "\x1b[H"
pub const end = "\x1b[F"
pub const escape = "\x1b"
pub const ctrl_c = "\x03"
pub const ctrl_z = "\x1a"

// Ctrl-U, which empties an entry of a form.
pub const clear = "\x15"
