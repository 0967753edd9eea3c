// The form of the program's lines on standard error, and the wording that commands share.
must not panic

import io
import system

pub const program_name = "linentag"

const prefix = "{program_name}: "

pub fn print(text: Str) { io.print_error("{prefix}{text}") }

// `name` comes from `on_one_line`.
pub fn print_about(name: Str, text: Str) { print("{name}: {text}") }

// Prints why a command is ending, and returns its exit code. A very long reason is cut short, so a
// load names its files by `print_about`.
pub fn report_error(exit_code: u8, reason: Str) -> u8 {
  io.report(exit_code, "{system.unquoted_line(prefix)}{system.unquoted_line(reason)}")
}

pub fn print_wait_notice(name: Str) {
  print_about(name, "waiting for another program to finish with it")
}

// Returns the reason to give for a wash that may or may not have counted.
pub fn interrupted(cause: Str) -> Text {
  "{cause}; decode the tag to see whether the wash was recorded"
}

// Returns a file's name as it's printed.
pub fn on_one_line(name: Str) -> Text { name.replace("\n", "\\x0a").replace("\r", "\\x0d") }
