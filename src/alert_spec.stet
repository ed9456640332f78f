// What a run may compare and send, and when it has done its job. The code in alert.stet is proved
// against this, so keep the two apart.
part of alert

// The comparison is from the previous file to the new one, with the user's tolerance and way of
// matching. The units play no part in it.
spec fn is_asked_for(
  options: Options,
  previous: Survey,
  current: Survey,
  tolerance: Int,
  matching: Matching,
) -> Bool {
  tolerance == options.tolerance
    and matching == options.matching
    and any read_survey(file) returned read {
      file == options.previous and identical(read, previous)
    }
    and any read_survey(file) returned read { file == options.current and identical(read, current) }
}

spec fn may_send(options: Options, message: smtp.Mail) -> Bool {
  has_real_relay() and is_addressed(options, message) and holds_digest(options, message)
}

// The relay has an address, and isn't the library's stand-in, which accepts mail and logs it.
spec fn has_real_relay() -> Bool { settings.peer("SMTP") returned some(_) }

// The mail goes from --from to --to, and to nobody else.
spec fn is_addressed(options: Options, message: smtp.Mail) -> Bool {
  is_mailbox_of(message.sender, options.from)
    and message.to.size == 1
    and is_mailbox_of(message.to[0], options.to)
    and message.cc.is_empty()
    and message.bcc.is_empty()
}

// There's something to list, and the mail's text is the digest of all of it, with no line of 998
// bytes or more.
spec fn holds_digest(options: Options, message: smtp.Mail) -> Bool {
  message.html is none
    and page.lines_fit_mail(message.text.bytes)
    and any changes.compare(_, _, _, _) returned listed {
      listed.size > 0 and is_digest_for(options, message.text, listed)
    }
}

// The days were compared. If there's something to list, a dry run's output is the digest, and a
// real run's mail was accepted by the relay.
spec fn is_delivered(options: Options, output: Str) -> Bool {
  any changes.compare(_, _, _, _) returned listed {
    listed.size == 0
      or if options.dry_run {
        is_digest_for(options, output, listed)
      } else {
        mail.send returned :accepted(_)
      }
  }
}

spec fn is_digest_for(options: Options, text: Str, listed: [Change]) -> Bool {
  digest.is_digest(
    text.bytes,
    digest.Comparison {
      previous_file: options.previous.text(),
      current_file: options.current.text(),
      tolerance: options.tolerance,
      matching: options.matching,
      units: options.units,
    },
    listed,
  )
}
