// What a terminal sends for the keys that have no letter, for the tests of other modules. Enter is
// "\r", and Tab is "\t".
pub const esc = "\x1b"
pub const shift_tab = "\x1b[Z"
pub const page_up = "\x1b[5~"
pub const page_down = "\x1b[6~"
pub const right_arrow = "\x1b[C"
pub const shift_down = "\x1b[1;2B"
pub const clear_line = "\x15"  // Ctrl-U, which empties a prompt
pub const ctrl_c = "\x03"
pub const ctrl_z = "\x1a"
