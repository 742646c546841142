// What a terminal sends for each key that the tests press.
pub const up = "\x1b[A"
pub const down = "\x1b[B"
pub const right = "\x1b[C"
pub const left = "\x1b[D"
pub const home = "\x1b[H"
pub const end = "\x1b[F"
pub const page_up = "\x1b[5~"
pub const page_down = "\x1b[6~"
pub const ctrl_home = "\x1b[1;5H"
pub const ctrl_end = "\x1b[1;5F"
pub const backspace = "\x7f"
pub const escape = "\x1b"
pub const f1 = "\x1bOP"
pub const ctrl_c = "\x03"

// These are named for what they do in the editor.
pub const save = "\x13"          // Ctrl-S
pub const export = "\x05"        // Ctrl-E
pub const quit = "\x11"          // Ctrl-Q
pub const undo = "\x1a"          // Ctrl-Z
pub const redo = "\x19"          // Ctrl-Y
pub const discard = "\x04"       // Ctrl-D
pub const replace_file = "\x12"  // Ctrl-R
