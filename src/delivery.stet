// Hands the digest to a mail relay.
import settings
import smtp
import server/mail

// `unconfirmed` means that the relay was given the whole mail, and never said whether it took it.
pub type Failure = bad_setting(rule: Text) | not_sent(reason: Text) | unconfirmed

const relay_rule = "SMTP must be the mail relay's HOST:PORT"
const local_rule = "with --local-relay, SMTP must be on this machine, such as localhost:25"

const login_rule =
  "SMTP_LOGIN must be user:password@HOST, with SMTP's host, and can't be used with --local-relay"

// Once the relay has the whole mail, giving up early would leave it unknown whether it was sent.
const waits = mail.Options { command_timeout: 60s, final_reply_timeout: 10m }

const no_greeting =
  "the relay took the connection but didn't greet, and TLS from the start only works on port 465"

pub fn relay(is_local: Bool) -> mail.Relay {
  // The library also takes SMTP=log, and then says that mail was accepted without sending it.
  address = settings.peer("SMTP") catch _ { fail Failure.bad_setting(relay_rule) }
  if address is none { fail Failure.bad_setting(relay_rule) }

  found = if is_local {
    mail.relay_plain("SMTP") catch _ { fail Failure.bad_setting(local_rule) }
  } else {
    mail.relay("SMTP") catch _ { fail Failure.bad_setting(relay_rule) }
  }

  if not settings.has("SMTP_LOGIN") { return found }
  found.with_login_from_env("SMTP_LOGIN") catch _ { fail Failure.bad_setting(login_rule) }
}

// Makes one attempt. Nothing is saved between runs, so the user retries by running it again.
pub fn send(relay: mail.Relay, message: smtp.Mail) {
  claim succeeds == mail.send returned :accepted(_)
  claim mail.send.calls.size == 1

  // If the relay didn't accept the mail, the failure says what became of it.
  claim if mail.send returned :outcome_unknown(_) | :partly_accepted(_) {
    fails Failure(:unconfirmed)
  }

  claim if mail.send returned :rejected(_) | :retry(_) { fails Failure(:not_sent(_)) }

  match mail.send(relay, message, waits) {
    :accepted(_) => {}
    :outcome_unknown(_) | :partly_accepted(_) => fail Failure.unconfirmed
    :rejected(receipt) | :retry(receipt) => fail Failure.not_sent(reason(receipt))
  }
}

fn reason(receipt: mail.Receipt) -> Text {
  if receipt.connect_error is some(error) { return "couldn't connect to the relay: {error}" }

  // The library drops the words of this reply, since they may repeat the password.
  if receipt.stage is :sign_in and receipt.code >= 400 {
    return "the relay answered {receipt.code} to the login in SMTP_LOGIN"
  }

  if receipt.code >= 400 { return "the relay answered {receipt.code} {receipt.message}" }
  if receipt.stage is :greeting and receipt.code == 0 and receipt.message.is_empty() {
    return no_greeting
  }

  if receipt.stage is :hello and receipt.code == 250 {
    return "the relay doesn't offer TLS, or doesn't take a password login"
  }

  if receipt.stage is :invalid { return receipt.message }
  "the exchange with the relay broke off at the step \"{receipt.stage.name}\""
}
