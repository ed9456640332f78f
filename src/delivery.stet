// Hands the digest to a mail relay.
import settings
import smtp
import server/mail

// `unconfirmed` means that the relay was given the whole mail, and never said whether it took it.
pub type Failure = bad_setting(rule: Text) | not_sent(reason: Text) | unconfirmed

const relay_rule = "SMTP must be the mail relay's HOST:PORT"
const local_rule = "with --local-relay, SMTP must be on this machine, such as localhost:25"

const login_rule =
  "SMTP_LOGIN must be user:password@HOST, with SMTP's host, and can't be used with --local-relay"

// Once the relay has the whole mail, giving up early would leave it unknown whether it was sent.
const waits = mail.Options { command_timeout: 60s, final_reply_timeout: 10m }

// In SMTP, a 4xx reply refuses for now, and a 5xx for good.
const lowest_refusal = 400

const no_greeting =
  "the relay took the connection but didn't greet, and TLS from the start only works on port 465"

pub fn relay(is_local: Bool) -> mail.Relay {
  // The library also takes SMTP=log, and then says that mail was accepted without sending it.
  address = settings.peer("SMTP") catch _ { fail Failure.bad_setting(relay_rule) }
  if address is none { fail Failure.bad_setting(relay_rule) }

  found = if is_local {
    mail.relay_plain("SMTP") catch _ { fail Failure.bad_setting(local_rule) }
  } else {
    mail.relay("SMTP") catch _ { fail Failure.bad_setting(relay_rule) }
  }

  if not settings.has("SMTP_LOGIN") { return found }
  found.with_login_from_env("SMTP_LOGIN") catch _ { fail Failure.bad_setting(login_rule) }
}

// Makes one attempt. Nothing is saved between runs, so the user retries by running it again.
pub fn send(relay: mail.Relay, message: smtp.Mail) {
  claim succeeds == mail.send returned :accepted(_)
  claim mail.send.calls.size == 1

  // If the relay didn't accept the mail, the failure says what became of it.
  claim if mail.send returned :outcome_unknown(_) | :partly_accepted(_) {
    fails Failure(:unconfirmed)
  }

  claim if mail.send returned :rejected(_) | :retry(_) { fails Failure(:not_sent(_)) }

  match mail.send(relay, message, waits) {
    :accepted(_) => {}
    :outcome_unknown(_) | :partly_accepted(_) => fail Failure.unconfirmed
    :rejected(receipt) | :retry(receipt) => fail Failure.not_sent(reason(receipt))
  }
}

// A receipt has the step at which the exchange ended, and the code and words of the reply there.
fn reason(receipt: mail.Receipt) -> Text {
  if receipt.connect_error is some(error) { return "couldn't connect to the relay: {error}" }
  if receipt.code >= lowest_refusal { refusal(receipt) } else { breakdown(receipt) }
}

fn refusal(receipt: mail.Receipt) -> Text {
  // The library drops the words of a reply to the login, since they may repeat the password.
  words = if receipt.stage is :sign_in { "to the login in SMTP_LOGIN" } else { receipt.message }
  "the relay answered {receipt.code} {words}"
}

// Says why an exchange ended though the relay refused nothing.
fn breakdown(receipt: mail.Receipt) -> Text {
  match receipt.stage {
    // The code is 0 if no SMTP reply came. With no words either, the relay stayed silent or hung
    // up. With some, it spoke another protocol, and the advice about TLS would mislead.
    :greeting if receipt.code == 0 and receipt.message.is_empty() => no_greeting

    // 250 is success, and that reply lists what the relay offers. So it's the library that gave up,
    // as it does if the list lacks STARTTLS, or a login that it can use.
    :hello if receipt.code == 250 => "the relay doesn't offer TLS, or doesn't take a password login"

    // The mail couldn't be written, so the relay wasn't tried, and the words are the library's.
    :invalid => receipt.message
    else => "the exchange with the relay broke off at the step \"{receipt.stage.name}\""
  }
}
