// The options, and which command lines are refused.
import cli
import system
import ./addresses { Email }
import ./changes
import ./digest

// Compares two days' isopach contours, and mails a digest if an enclosed area has changed.
// Set SMTP to the mail relay's HOST:PORT, and SMTP_LOGIN to user:password@HOST if it needs a login.
pub data Options {
  previous: cli.File,
  current: cli.File,
  tolerance: changes.Tolerance,  // how many square centimetres an area may change by unreported
  from: Email,  // the digest's sender
  to: Email,  // the geologist
  matching: changes.Matching = :label,  // what to pair the two days' contours by
  units: digest.Units = :cm2,  // what to show areas in; --tolerance stays in cm2
  local_relay: Bool,  // use a relay on this machine, without TLS
  dry_run: Bool,  // print the digest, and send nothing
}

pub Options is cli.Cli {
  previous as "PREVIOUS",
  current as "NEW",
  tolerance as "--tolerance CM2",
  from as "--from ADDRESS",
  to as "--to ADDRESS",
  matching as "--match",
  units as "--units"
}

pub fn read() -> Options {
  options = cli.read<Options>("isopach", reject_repeats: true)

  // The library's `reject_repeats` only covers the options that take a value.
  if repeated_switch(Env.args().map(word => word.text())) is some(switch) {
    fail cli.invalid("isopach", "{system.unquoted_line(switch)} was given twice")
  }

  options
}

// In a command line that the library has accepted, any word that starts with two dashes is an
// option, until a `--` by itself ends them.
fn repeated_switch(words: [Text]) -> Text? {
  claim (result is not none) == repeats_a_switch(words)

  for at, word in words {
    if word == "--" { break }
    if word.starts_with("--") and words[..at].has(word) { return word }
  }

  none
}

// Some word that starts with two dashes comes twice, before any `--` by itself.
pub spec fn repeats_a_switch(words: [Text]) -> Bool {
  any second in 0..words.size {
    words[second].starts_with("--")
      and (any first in 0..second { words[first] == words[second] })
      and every at in 0..=second { words[at] != "--" }
  }
}
