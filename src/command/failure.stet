// How the command fails, and the exit code for each way.
import cli
import io
import system
import ./options

// Each case holds the message for the user.
pub type Failure =
  | bad_program(Text)
  | bad_mission(Text)
  | bad_option(Text)
  | read_failed(Text)
  | write_failed(Text)
  | refuted(Text)

// Tells the user, and returns the exit code.
pub fn report_failure(failure: Failure) -> u8 {
  match failure {
    :bad_program(message) | :bad_mission(message) => report_error(1, message)
    :bad_option(message) => cli.report(options.invalid(message))
    :read_failed(message) => report_error(2, message)
    :write_failed(message) => report_error(3, message)
    :refuted(message) => report_error(4, message)
  }
}

// Prints the message on standard error, with any control characters escaped, and returns the code.
fn report_error(exit_code: u8, message: Str) -> u8 {
  io.report(exit_code, "mattered: {system.unquoted_line(message)}")
}
