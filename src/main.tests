// These tests run the real main on a simulated machine.
import server/scenarios {
  CommandResult, checkpoint, mail_relay_address, run_command, set_peer, write_file,
}

const monday = `
  {"contours": [
    {"level_cm": 50, "label": "basin", "vertices": [[0, 0], [300, 0], [300, 200], [0, 200]]},
    {"level_cm": 100, "label": "core", "vertices": [[10, 10], [20, 10], [20, 20], [10, 20]]}
  ]}
  `

const tuesday = `
  {"contours": [
    {"level_cm": 100, "label": "core", "vertices": [[10, 10], [20, 10], [20, 20], [10, 20]]},
    {"level_cm": 50, "label": "basin", "vertices": [[0, 0], [360, 0], [360, 200], [0, 200]],
     "note": "Soft to the east."}
  ]}
  `

const basin_digest = """
  Previous contours: mon
  New contours: tue
  Tolerance: 11,999 cm²

  50 cm "basin" grew
    Old area: 60,000 cm²
    New area: 72,000 cm²
    Change:   +12,000 cm²
    Note:
      Soft to the east.

  """

const mailed = CommandResult { stdout: "Mailed a digest of 1 contour to geo@example.com.\n" }
const nothing_changed = CommandResult { stdout: "No contour changed past the tolerance.\n" }

fn with_tool(scene: fn()) { with_settings(["SMTP={mail_relay_address("smtp")}"], scene) }

fn with_settings(settings: [Str], scene: fn()) {
  scenarios.run(
    main,
    autostart: false,
    settings: settings,
    files: [("mon", monday), ("tue", tuesday)],
    scene,
  )
}

fn isopach(arguments: Str) -> CommandResult {
  run_command("{arguments} --from field@example.com --to geo@example.com")
}

fn refused(message: Str) -> CommandResult {
  CommandResult { exit_code: 2, stderr: "isopach: {message}\n" }
}

test "a change past the tolerance is mailed to the geologist" with scenarios {
  with_tool(() => {
    since = checkpoint()
    expect isopach("mon tue --tolerance 11999") == mailed
    [sent] = since.outgoing_calls("MAIL geo@example.com") else panic("expected one mail")
    expect sent.header("from") == "field@example.com"
    expect sent.header("to") == "geo@example.com" and since.outgoing_calls("MAIL").size == 1
    expect sent.header("subject") == "Isopach alert: 1 contour changed in tue"
    expect sent.body.lines() == basin_digest.lines()
  })
}

test "nothing is sent if nothing changed past the tolerance, or in a dry run" with scenarios {
  with_tool(() => {
    since = checkpoint()
    expect isopach("mon tue --tolerance 12000") == nothing_changed
    expect isopach("mon mon --tolerance 0") == nothing_changed
    expect isopach("mon tue --tolerance 11999 --dry-run") == CommandResult { stdout: basin_digest }
    expect since.outgoing_calls("MAIL").is_empty()
  })
}

test "a relay that's down is reported, and running again sends the digest" with scenarios {
  with_tool(() => {
    set_peer("smtp", :down)
    expect isopach("mon tue --tolerance 0") == CommandResult {
      exit_code: 1,
      stderr: "isopach: the digest wasn't sent: couldn't connect to the relay: connection refused\n",
    }

    set_peer("smtp", :ok)
    expect isopach("mon tue --tolerance 0") == mailed
  })
}

test "a missing relay is reported even on a quiet day, but a dry run needs none" with scenarios {
  with_settings([], () => {
    expect isopach("mon mon --tolerance 0") == refused("SMTP must be the mail relay's HOST:PORT")
    expect isopach("mon mon --tolerance 0 --dry-run") == nothing_changed
  })
}

test "a relay that would only log the digest is refused" with scenarios {
  with_settings(["SMTP=log"], () => {
    expect isopach("mon tue --tolerance 0") == refused("SMTP must be the mail relay's HOST:PORT")
  })
}

test "a relay on another machine needs TLS" with scenarios {
  with_settings(["SMTP=mail.example.com:25"], () => {
    expect isopach("mon tue --tolerance 0 --local-relay")
      == refused("with --local-relay, SMTP must be on this machine, such as localhost:25")
  })
}

const bad_login =
  "SMTP_LOGIN must be user:password@HOST, with SMTP's host, and can't be used with --local-relay"

test "a login that's malformed or for another host is refused even on a quiet day" with scenarios {
  login = each("ann:hunter2@other.example.com", "ann:hunter2", "ann:@mail.example.com", "hunter2")
  with_settings(["SMTP=mail.example.com:587", "SMTP_LOGIN={login}"], () => {
    expect isopach("mon mon --tolerance 0") == refused(bad_login)
    expect isopach("mon mon --tolerance 0 --dry-run") == nothing_changed
  })
}

test "a login for the relay's host is taken, but never without TLS" with scenarios {
  with_settings(["SMTP=localhost:587", "SMTP_LOGIN=ann:hunter2@localhost"], () => {
    expect isopach("mon mon --tolerance 0") == nothing_changed
    expect isopach("mon tue --tolerance 0 --local-relay") == refused(bad_login)
  })
}

test "a bad address is refused even on a quiet day" with scenarios {
  with_tool(() => {
    result = run_command("mon mon --tolerance 0 --from field@example.com --to geo")
    expect result.exit_code == 2 and result.stderr.contains("must be an address")
  })
}

test "a bad file is named, with what's wrong in it" with scenarios {
  with_tool(() => {
    expect isopach("sun tue --tolerance 0") == refused("sun: no such file or folder")

    write_file("wed", monday.replace("[300, 0]", "[300.5, 0]"))
    expect isopach("tue wed --tolerance 0")
      == refused(`wed: "contours[0].vertices[1][0]": must be a whole number`)

    write_file("wed", monday.replace("[300, 0]", "[300.00000000000000000001, 0]"))
    expect isopach("tue wed --tolerance 0 --dry-run")
      == refused(`wed: "contours[0].vertices[1][0]": must be a whole number`)
  })
}

test "the tolerance has to be given, in whole square centimetres" with scenarios {
  with_tool(() => {
    result = isopach("mon tue" + each("", " --tolerance -1", " --tolerance 0.5", " --tolerance 5%"))
    expect result.exit_code == 2 and result.stdout == "" and result.stderr.contains("--tolerance")
  })
}

test "an option that's given twice is refused, so that neither value is dropped" with scenarios {
  (option, value) =
    each(("--to", "ann@example.com"), ("--from", "ann@example.com"), ("--tolerance", "12000"))
  with_tool(() => {
    since = checkpoint()
    result = isopach("mon tue --tolerance 0 {option} {value}")
    expect result.exit_code == 2 and result.stdout == "" and result.stderr.contains("{option} ")
    expect since.outgoing_calls("MAIL").is_empty()
  })
}

const square = "[[0,0],[100,0],[100,100],[0,100]]"
const bow_tie = "[[0,0],[100,100],[100,0],[0,100]]"
const basin = contour(50, "basin", "[[0,0],[300,0],[300,200],[0,200]]")
const wider_basin = contour(50, "basin", "[[0,0],[360,0],[360,200],[0,200]]")
const crossed_core = contour(100, "core", bow_tie)

const basin_entry = """
  50 cm "basin" grew
    Old area: 60,000 cm²
    New area: 72,000 cm²
    Change:   +12,000 cm²
  """

fn contour(level: Int, label: Str, vertices: Str, note: Str = "") -> Text {
  "\{\"level_cm\":{level},\"label\":\"{label}\",\"vertices\":{vertices},\"note\":\"{note}\"\}"
}

fn compare_days(previous: [Text], current: [Text], options: Str) -> CommandResult {
  write_file("p.json", "\{\"contours\":[{previous.join(",")}]\}")
  write_file("n.json", "\{\"contours\":[{current.join(",")}]\}")
  isopach("p.json n.json {options}")
}

fn digest_of(tolerance: Str, entries: [Str]) -> Text {
  heading = "Previous contours: p.json\nNew contours: n.json\nTolerance: {tolerance} cm²"
  "{heading}\n\n{entries.join("\n\n")}\n"
}

fn warning(file: Str, level: Int, label: Str) -> Text {
  "isopach: {file}: the contour {level} cm \"{label}\" crosses itself\n"
}

test "yesterday's crossing doesn't hold back the rest of the site" with scenarios {
  core_entry = """
    100 cm "core" can't be compared
      Old area: unknown (the outline crosses itself)
      New area: 10,000 cm²
      Change:   unknown
    """
  with_tool(() => {
    today = [contour(100, "core", square), wider_basin]
    expect compare_days([basin, crossed_core], today, "--tolerance 10000 --dry-run")
      == CommandResult {
        stdout: digest_of("10,000", [basin_entry, core_entry]),
        stderr: warning("p.json", 100, "core"),
      }
  })
}

test "a new crossing is enough to send a digest, whatever the tolerance" with scenarios {
  core_entry = """
    100 cm "core" can't be compared
      Old area: 10,000 cm²
      New area: unknown (the outline crosses itself)
      Change:   unknown
      Note:
        Traced in the rain.
    """
  (text, stderr) = (digest_of("1,000,000", [core_entry]), warning("n.json", 100, "core"))
  previous = [contour(100, "core", square, "Old note.")]
  current = [contour(100, "core", bow_tie, "Traced in the rain.")]
  with_tool(() => {
    since = checkpoint()
    expect compare_days(previous, current, "--tolerance 1000000 --dry-run")
      == CommandResult { stdout: text, stderr }
    expect compare_days(previous, current, "--tolerance 1000000")
      == CommandResult { ..mailed, stderr }
    [sent] = since.outgoing_calls("MAIL geo@example.com") else panic("expected one mail")
    expect sent.header("subject") == "Isopach alert: 1 contour changed in n.json"
    expect sent.body.lines() == text.lines()
  })
}

test "a crossed outline in just one file vanishes or appears, in its place" with scenarios {
  west_entry = """
    25 cm "west" vanished
      Old area: unknown (the outline crosses itself)
      New area: none
      Change:   unknown
      Note:
        Drained.
    """
  east_entry = """
    75 cm "east" appeared
      Old area: none
      New area: unknown (the outline crosses itself)
      Change:   unknown
    """
  previous = [contour(25, "west", bow_tie, "Drained."), basin]
  current = [wider_basin, contour(75, "east", bow_tie)]
  with_tool(() => {
    expect compare_days(previous, current, "--tolerance 10000 --dry-run") == CommandResult {
      stdout: digest_of("10,000", [west_entry, basin_entry, east_entry]),
      stderr: warning("p.json", 25, "west") + warning("n.json", 75, "east"),
    }
  })
}

test "an unchanged crossing sends nothing, but is named for each file" with scenarios {
  turned = "[[100,0],[100,100],[100,100],[0,0],[0,100],[100,0]]"
  current = [basin, contour(100, "core", turned, "Not redrawn yet.")]
  stderr = warning("p.json", 100, "core") + warning("n.json", 100, "core")
  with_tool(() => {
    since = checkpoint()
    expect compare_days([basin, crossed_core], current, "--tolerance 0" + each("", " --dry-run"))
      == CommandResult { ..nothing_changed, stderr }
    expect since.outgoing_calls("MAIL").is_empty()
  })
}

test "of two outlines that still cross, only the redrawn one is listed" with scenarios {
  core_entry = """
    100 cm "core" can't be compared
      Old area: unknown (the outline crosses itself)
      New area: unknown (the outline crosses itself)
      Change:   unknown
    """
  knot = contour(100, "knot", bow_tie)
  current = [contour(100, "core", "[[0,0],[101,101],[101,0],[0,101]]"), knot]
  with_tool(() => {
    expect compare_days([crossed_core, knot], current, "--tolerance 10000 --dry-run")
      == CommandResult {
        stdout: digest_of("10,000", [core_entry]),
        stderr: warning("p.json", 100, "core")
          + warning("p.json", 100, "knot")
          + warning("n.json", 100, "core")
          + warning("n.json", 100, "knot"),
      }
  })
}

test "a crossed outline that's exported with points is unchanged" with scenarios {
  exported = [
    contour(50, "basin", "[[-0.0,0.0],[360.0,0],[3.6e2,2E2],[0,200.000]]"),
    contour(100, "core", "[[0.0,0.0],[100.0,1e2],[100.0,0.0],[0.0,100.0]]"),
  ]
  with_tool(() => {
    expect compare_days([basin, crossed_core], exported, "--tolerance 10000 --dry-run")
      == CommandResult {
        stdout: digest_of("10,000", [basin_entry]),
        stderr: warning("p.json", 100, "core") + warning("n.json", 100, "core"),
      }
  })
}

test "a repeated name still stops the run, even if one of the two crosses itself" with scenarios {
  current = [wider_basin, crossed_core, contour(100, "core", square)]
  with_tool(() => {
    expect compare_days([basin], current, "--tolerance 10000 --dry-run")
      == refused(`n.json: there's more than one contour 100 cm "core"`)
  })
}
