// The command: reads two days' contours, and mails what changed between them.
import cli
import io
import settings
import smtp
import server/mail
import ./changes
import ./command_line { Email, Options }
import ./delivery
import ./digest
import ./messages { report_error }
import ./page
import ./survey_files { BadFile, read_survey, warn_of_crossings }

claim never uses network except [mail.send]

// If a plain print is lost, the runtime overrules main's exit code. Only --help may risk that.
claim never uses Console.print except [cli.read, cli.report, io.write_stdout]

fn mailbox(email: Email) -> smtp.Mailbox {
  smtp.Mailbox { name: "", address: smtp.Address.parse(email) else panic("an Email is an address") }
}

spec fn is_mailbox_of(mailbox: smtp.Mailbox, email: Email) -> Bool {
  mailbox.address.as_str() == email
}

spec fn is_digest_for(options: Options, text: Str, listed: [changes.Change]) -> Bool {
  digest.is_digest(
    text.bytes,
    digest.Comparison {
      previous_file: options.previous.text(),
      current_file: options.current.text(),
      tolerance: options.tolerance,
      matching: options.matching,
      units: options.units,
    },
    listed,
  )
}

// Returns the text to print.
fn run(options: Options) -> Text {
  // There's one comparison, from the previous file to the new one, with the user's tolerance and
  // way of matching. The units play no part in it.
  claim changes.compare.calls.size <= 1
  claim if succeeds { changes.compare called }
  claim before changes.compare(previous, current, tolerance, matching) {
    tolerance == options.tolerance
      and matching == options.matching
      and any read_survey(file) returned read {
        file == options.previous and identical(read, previous)
      }
      and any read_survey(file) returned read {
        file == options.current and identical(read, current)
      }
  }

  // The mail goes from --from to --to, and to nobody else.
  claim before mail.send(_, message, _) {
    is_mailbox_of(message.sender, options.from)
      and message.to.size == 1
      and is_mailbox_of(message.to[0], options.to)
      and message.cc.is_empty()
      and message.bcc.is_empty()
  }

  // Its text is the digest of all that the comparison found, and so is what a dry run prints.
  claim before mail.send(_, message, _) {
    message.html is none and any changes.compare(_, _, _, _) returned listed {
      is_digest_for(options, message.text, listed)
    }
  }

  claim if succeeds and options.dry_run {
    any changes.compare(_, _, _, _) returned listed {
      listed.size == 0 or is_digest_for(options, result, listed)
    }
  }

  // Mail is only sent if there's something to list, at most once, and never in a dry run.
  claim before mail.send(_, _, _) {
    any changes.compare(_, _, _, _) returned listed { listed.size > 0 }
  }

  claim mail.send.calls.size <= 1
  claim if options.dry_run { mail.send never called }

  // The text that's mailed has no line of 998 bytes or more.
  claim before mail.send(_, message, _) { page.lines_fit_mail(message.text.bytes) }

  // A run that has something to list only succeeds if the relay accepted the mail.
  claim if succeeds and not options.dry_run {
    any changes.compare(_, _, _, _) returned listed {
      listed.size == 0 or mail.send returned :accepted(_)
    }
  }

  // If the relay was tried and didn't accept the mail, the failure says what became of it.
  claim if mail.send returned :outcome_unknown(_) | :partly_accepted(_) {
    fails delivery.Failure(:unconfirmed)
  }

  claim if mail.send returned :rejected(_) | :retry(_) { fails delivery.Failure(:not_sent(_)) }

  // The relay has an address, and isn't the library's stand-in, which accepts mail and logs it.
  claim before mail.send(_, _, _) { settings.peer("SMTP") returned some(_) }

  // Only a bad setting or a bad file stops a digest from being offered to the relay.
  claim changes.compare called or delivery.relay failed _ or read_survey failed _
  claim after changes.compare(_, _, _, _) returned listed {
    listed.size == 0 or options.dry_run or mail.send called
  }

  // The relay's settings are read first, so that a mistake in them shows on a quiet day too.
  relay: mail.Relay? = if options.dry_run { none } else { delivery.relay(options.local_relay) }
  previous = read_survey(options.previous)
  warn_of_crossings(options.previous, previous)
  current = read_survey(options.current)
  warn_of_crossings(options.current, current)
  listed = changes.compare(previous, current, options.tolerance, options.matching)
  if listed.is_empty() { return "No contour changed past the tolerance.\n" }

  comparison = digest.Comparison {
    previous_file: options.previous.text(),
    current_file: options.current.text(),
    tolerance: options.tolerance,
    matching: options.matching,
    units: options.units,
  }

  text = digest.body(comparison, listed)
  some(outgoing) = relay else return text
  subject = digest.subject(comparison, listed)
  delivery.send(outgoing, smtp.Mail {
    sender: mailbox(options.from),
    to: [mailbox(options.to)],
    subject,
    text,
  })

  "Mailed a digest of {listed.size.with_noun("contour", "contours")} to {options.to}.\n"
}

fn main() -> u8 {
  claim if result == 0 { run never failed }

  // The exit code says what became of the mail, so that a caller knows whether to run it again.
  claim if mail.send returned :accepted(_) { result == 0 }
  claim (result == 3) == mail.send returned :outcome_unknown(_) | :partly_accepted(_)
  claim if mail.send returned :rejected(_) | :retry(_) { result == 1 }

  // A command line that's accepted, and repeats no switch, is run once, with its own options.
  claim cli.read<Options> called
  claim before run(given) {
    any cli.read<Options>(_, _, _, _, _) returned options { identical(given, options) }
  }

  claim run.calls.size <= 1
  claim after cli.read<Options>(_, _, _, _, _) returned _ {
    run called
      or any Env.args returned words {
        command_line.repeats_a_switch(words.map(word => word.text()))
      }
  }

  // What's printed is what the run returned, and a dry run only succeeds if it was printed.
  claim before io.write_stdout(printed) {
    any run returned output { printed == output.bytes }
  }

  claim if result == 0 {
    any cli.read<Options>(_, _, _, _, _) returned options {
      not options.dry_run or io.write_stdout returned _
    }
  }

  // Nothing else sends mail, so what's claimed of `run` is true of the whole command.
  claim never uses network except [run]

  options = command_line.read() catch e { return cli.report(e) }
  output = run(options) catch failure {
    return match failure {
      BadFile(file) => report_error(2, file.message)
      delivery.Failure(:bad_setting(rule)) => report_error(2, rule)
      delivery.Failure(:not_sent(reason)) => report_error(1, "the digest wasn't sent: {reason}")
      delivery.Failure(:unconfirmed) =>
        report_error(3, "the relay didn't confirm the digest, so it may or may not arrive")
    }
  }

  io.write_stdout(output) catch e {
    // A dry run is only there to print. A real run has done its job, and mustn't be repeated.
    complaint = "output was lost: {e.unquoted()}"
    if options.dry_run { return report_error(1, complaint) }
    messages.warn(complaint)
  }

  0
}
