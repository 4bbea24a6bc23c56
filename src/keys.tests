// What a terminal sends for each key that isn't a plain character. Enter is `\r`.

pub const up = "\x1b[A"
pub const down = "\x1b[B"
pub const right = "\x1b[C"
pub const left = "\x1b[D"
pub const page_up = "\x1b[5~"
pub const page_down = "\x1b[6~"
pub const home_key = "\x1b[H"
pub const end_key = "\x1b[F"
pub const escape = "\x1b"
pub const ctrl_c = "\x03"
pub const ctrl_l = "\x0c"
pub const ctrl_z = "\x1a"
