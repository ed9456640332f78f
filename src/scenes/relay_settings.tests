// Which values of SMTP and SMTP_LOGIN are taken, and when they're checked.
import server/scenarios
import ./helpers { isopach, nothing_changed, refused, with_settings }

with scenarios

const bad_login =
  "SMTP_LOGIN must be user:password@HOST, with SMTP's host, and can't be used with --local-relay"

test "a missing relay is reported even on a quiet day, but a dry run needs none" {
  with_settings([], () => {
    expect isopach("mon mon --tolerance 0") == refused("SMTP must be the mail relay's HOST:PORT")
    expect isopach("mon mon --tolerance 0 --dry-run") == nothing_changed
  })
}

test "a relay that would only log the digest is refused" {
  with_settings(["SMTP=log"], () => {
    expect isopach("mon tue --tolerance 0") == refused("SMTP must be the mail relay's HOST:PORT")
  })
}

test "a relay on another machine needs TLS" {
  with_settings(["SMTP=mail.example.com:25"], () => {
    expect isopach("mon tue --tolerance 0 --local-relay")
      == refused("with --local-relay, SMTP must be on this machine, such as localhost:25")
  })
}

test "a login that's malformed or for another host is refused even on a quiet day" {
  login = each("ann:hunter2@other.example.com", "ann:hunter2", "ann:@mail.example.com", "hunter2")
  with_settings(["SMTP=mail.example.com:587", "SMTP_LOGIN={login}"], () => {
    expect isopach("mon mon --tolerance 0") == refused(bad_login)
    expect isopach("mon mon --tolerance 0 --dry-run") == nothing_changed
  })
}

test "a login for the relay's host is taken, but never without TLS" {
  with_settings(["SMTP=localhost:587", "SMTP_LOGIN=ann:hunter2@localhost"], () => {
    expect isopach("mon mon --tolerance 0") == nothing_changed
    expect isopach("mon tue --tolerance 0 --local-relay") == refused(bad_login)
  })
}
