// The command's own lines on standard error.
import io
import system

// Tells the user of something that doesn't make the run fail.
pub fn warn(message: Str) { Log.line(line(message)) }

// Returns the exit code, for main to return.
pub fn report_error(exit_code: u8, message: Str) -> u8 {
  proved require exit_code != 0

  io.report(exit_code, line(message))
}

fn line(message: Str) -> LogLine { "isopach: {system.unquoted_line(message)}" }
