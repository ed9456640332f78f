// The command: runs what the command line asks for, prints the outcome and chooses the exit code.
import cli
import io
import server/mail
import ./alert { run }
import ./command_line { Options }
import ./delivery
import ./messages { report_error }
import ./survey_files { BadFile }

claim never uses network except [mail.send]

// If a plain print is lost, the runtime overrules main's exit code. Only --help may risk that.
claim never uses Console.print except [cli.read, cli.report, io.write_stdout]

fn main() -> u8 {
  claim if result == 0 { run never failed }

  // The exit code says what became of the mail, so that a caller knows whether to run it again.
  claim if mail.send returned :accepted(_) { result == 0 }
  claim (result == 3) == mail.send returned :outcome_unknown(_) | :partly_accepted(_)
  claim if mail.send returned :rejected(_) | :retry(_) { result == 1 }

  // A command line that's accepted, and repeats no switch, is run once, with its own options.
  claim cli.read<Options> called
  claim before run(given) {
    any cli.read<Options>(_, _, _, _, _) returned options { identical(given, options) }
  }

  claim run.calls.size <= 1
  claim after cli.read<Options>(_, _, _, _, _) returned _ {
    run called
      or any Env.args returned words {
        command_line.repeats_a_switch(words.map(word => word.text()))
      }
  }

  // What's printed is what the run returned, and a dry run only succeeds if it was printed.
  claim before io.write_stdout(printed) {
    any run returned output { printed == output.bytes }
  }

  claim if result == 0 {
    any cli.read<Options>(_, _, _, _, _) returned options {
      not options.dry_run or io.write_stdout returned _
    }
  }

  // Nothing else sends mail, so what's claimed of `run` is true of the whole command.
  claim never uses network except [run]

  options = command_line.read() catch e { return cli.report(e) }
  output = run(options) catch failure {
    return match failure {
      BadFile(file) => report_error(2, file.message)
      delivery.Failure(:bad_setting(rule)) => report_error(2, rule)
      delivery.Failure(:not_sent(reason)) => report_error(1, "the digest wasn't sent: {reason}")
      delivery.Failure(:unconfirmed) =>
        report_error(3, "the relay didn't confirm the digest, so it may or may not arrive")
    }
  }

  io.write_stdout(output) catch e {
    // A dry run is only there to print. A real run has done its job, and mustn't be repeated.
    complaint = "output was lost: {e.unquoted()}"
    if options.dry_run { return report_error(1, complaint) }
    messages.warn(complaint)
  }

  0
}
