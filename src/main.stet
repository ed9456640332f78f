// The command: reads two days' contours, and reports what changed between them.
import cli
import io
import json
import system
import ./changes
import ./digest
import ./survey

// Compares two days' isopach contours, and prints a digest if an enclosed area has changed.
data Options {
  previous: cli.File,
  current: cli.File,
  tolerance: changes.Tolerance,  // how many square centimetres an area may change by unreported
}

Options is cli.Cli {
  previous as "PREVIOUS", current as "NEW", tolerance as "--tolerance CM2"
}

// The ways that a run can fail. Each one holds the message for the user.
type Failure = bad_input(Text)

fn read_survey(file: cli.File) -> survey.Survey {
  survey.parse(io.read(file.path())) catch e {
    fail Failure.bad_input(match e {
      io.Error(error) => "{error.unquoted()}"
      json.Error(error) => "{file.text()}: {error}"
      survey.Problem(problem) => "{file.text()}: {problem.message()}"
    })
  }
}

fn run(options: Options) {
  previous = read_survey(options.previous)
  current = read_survey(options.current)
  listed = changes.compare(previous, current, options.tolerance)
  if listed.is_empty() {
    return Console.print("No contour changed past the tolerance.")
  }

  comparison = digest.Comparison {
    previous_file: options.previous.text(),
    current_file: options.current.text(),
    tolerance: options.tolerance,
  }

  Console.print(digest.body(comparison, listed).trim_suffix("\n"))
}

fn report_error(exit_code: u8, message: Str) -> u8 {
  io.report(exit_code, "isopach: {system.unquoted_line(message)}")
}

fn main() -> u8 {
  options = cli.read<Options>("isopach") catch e { return cli.report(e) }
  run(options) catch failure {
    return match failure {
      :bad_input(message) => report_error(2, message)
    }
  }

  0
}
