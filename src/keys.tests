// What a terminal sends for the keys that tests press.
pub const down = "\x1b[B"
pub const right = "\x1b[C"
pub const left = "\x1b[D"
pub const home = "\x1b[H"
pub const end = "\x1b[F"
pub const escape = "\x1b"
pub const erase_line = "\x15"
pub const ctrl_c = "\x03"
pub const ctrl_z = "\x1a"
