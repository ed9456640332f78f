// One run: compares two days' contours, and mails the digest or returns it to be printed.
import settings
import smtp
import server/mail
import ./addresses { is_mailbox_of, mailbox }
import ./changes { Change, Matching }
import ./command_line { Options }
import ./delivery
import ./digest
import ./page
import ./survey { Survey }
import ./survey_files { read_survey, warn_of_crossings }

part alert_spec

// Returns the text to print.
pub fn run(options: Options) -> Text {
  // There's one comparison, and it's the one that was asked for.
  claim changes.compare.calls.size <= 1
  claim before changes.compare(previous, current, tolerance, matching) {
    is_asked_for(options, previous, current, tolerance, matching)
  }

  // There's at most one mail, and none in a dry run.
  claim mail.send.calls.size <= 1
  claim if options.dry_run { mail.send never called }
  claim before mail.send(_, message, _) { may_send(options, message) }

  // Only a bad setting or a bad file stops a digest from being offered to the relay.
  claim changes.compare called or delivery.relay failed _ or read_survey failed _
  claim after changes.compare(_, _, _, _) returned listed {
    listed.size == 0 or options.dry_run or mail.send called
  }

  claim if succeeds { is_delivered(options, result) }

  // The relay's settings are read first, so that a mistake in them shows on a quiet day too.
  relay: mail.Relay? = if options.dry_run { none } else { delivery.relay(options.local_relay) }
  previous = read_survey(options.previous)
  warn_of_crossings(options.previous, previous)
  current = read_survey(options.current)
  warn_of_crossings(options.current, current)
  listed = changes.compare(previous, current, options.tolerance, options.matching)
  if listed.is_empty() { return "No contour changed past the tolerance.\n" }

  comparison = digest.Comparison {
    previous_file: options.previous.text(),
    current_file: options.current.text(),
    tolerance: options.tolerance,
    matching: options.matching,
    units: options.units,
  }

  text = digest.body(comparison, listed)
  some(outgoing) = relay else return text
  subject = digest.subject(comparison, listed)
  delivery.send(outgoing, smtp.Mail {
    sender: mailbox(options.from),
    to: [mailbox(options.to)],
    subject,
    text,
  })

  "Mailed a digest of {listed.size.with_noun("contour", "contours")} to {options.to}.\n"
}
