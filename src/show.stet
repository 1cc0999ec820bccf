// Words for people to read.
import printf

// An editor chose the name, so it mustn't be able to start a line or steer the terminal.
pub fn name(path: Str) -> Text { printf.replace_control_chars(path) }

pub fn size(bytes: Int) -> Text { printf.format_size(bytes, :decimal) }
