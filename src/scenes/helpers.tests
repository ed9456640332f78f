// What the tests in this folder share. They run the real main on a simulated machine.
import server/scenarios { Checkpoint, CommandResult, mail_relay_address, run_command, write_file }
import /src/main

// Every machine starts with these two days, in the files mon and tue.
pub const monday = `
  {"contours": [
    {"level_cm": 50, "label": "basin", "vertices": [[0, 0], [300, 0], [300, 200], [0, 200]]},
    {"level_cm": 100, "label": "core", "vertices": [[10, 10], [20, 10], [20, 20], [10, 20]]}
  ]}
  `

const tuesday = `
  {"contours": [
    {"level_cm": 100, "label": "core", "vertices": [[10, 10], [20, 10], [20, 20], [10, 20]]},
    {"level_cm": 50, "label": "basin", "vertices": [[0, 0], [360, 0], [360, 200], [0, 200]],
     "note": "Soft to the east."}
  ]}
  `

pub const basin_digest = """
  Previous contours: mon
  New contours: tue
  Tolerance: 11,999 cm²

  50 cm "basin" grew
    Old area: 60,000 cm²
    New area: 72,000 cm²
    Change:   +12,000 cm²
    Note:
      Soft to the east.

  """

pub const addresses = "--from field@example.com --to geo@example.com"

pub fn with_tool(scene: fn()) { with_settings(["SMTP={mail_relay_address("smtp")}"], scene) }

pub fn with_settings(settings: [Str], scene: fn()) {
  scenarios.run(
    main.main,
    autostart: false,
    settings: settings,
    files: [("mon", monday), ("tue", tuesday)],
    scene,
  )
}

pub fn isopach(arguments: Str) -> CommandResult { run_command("{arguments} {addresses}") }

pub fn compare_days(previous: [Text], current: [Text], options: Str) -> CommandResult {
  write_file("p.json", "\{\"contours\":[{previous.join(",")}]\}")
  write_file("n.json", "\{\"contours\":[{current.join(",")}]\}")
  isopach("p.json n.json {options}")
}

pub fn contour(level: Int, label: Str, vertices: Str, note: Str = "") -> Text {
  "\{\"level_cm\":{level},\"label\":\"{label}\",\"vertices\":{vertices},\"note\":\"{note}\"\}"
}

pub fn patch(left: Int, right: Int, bottom: Int, top: Int) -> Text {
  "[[{left},{bottom}],[{right},{bottom}],[{right},{top}],[{left},{top}]]"
}

pub const square = "[[0,0],[100,0],[100,100],[0,100]]"
pub const bow_tie = "[[0,0],[100,100],[100,0],[0,100]]"
pub const basin = contour(50, "basin", "[[0,0],[300,0],[300,200],[0,200]]")
pub const wider_basin = contour(50, "basin", "[[0,0],[360,0],[360,200],[0,200]]")
pub const crossed_core = contour(100, "core", bow_tie)

pub const basin_entry = """
  50 cm "basin" grew
    Old area: 60,000 cm²
    New area: 72,000 cm²
    Change:   +12,000 cm²
  """

pub const mailed = CommandResult { stdout: "Mailed a digest of 1 contour to geo@example.com.\n" }
pub const nothing_changed = CommandResult { stdout: "No contour changed past the tolerance.\n" }

pub fn refused(message: Str) -> CommandResult {
  CommandResult { exit_code: 2, stderr: "isopach: {message}\n" }
}

pub fn warning(file: Str, level: Int, label: Str) -> Text {
  "isopach: {file}: the contour {level} cm \"{label}\" crosses itself\n"
}

// The digest that `compare_days` should give.
pub fn digest_of(tolerance: Str, entries: [Str], is_by_place: Bool = false) -> Text {
  heading = "Previous contours: p.json\nNew contours: n.json\nTolerance: {tolerance}\n"
  matching = if is_by_place { "Matched by: place\n" } else { "" }
  "{heading}{matching}\n{entries.join("\n\n")}\n"
}

pub fn expect_one_mail(since: Checkpoint, subject: Str, body: Str) {
  [sent] = since.outgoing_calls("MAIL geo@example.com") else panic("expected one mail")
  expect since.outgoing_calls("MAIL").size == 1
  expect sent.header("from") == "field@example.com" and sent.header("to") == "geo@example.com"
  expect sent.header("subject") == subject
  expect sent.body.lines() == body.lines()
}

pub fn expect_no_mail(since: Checkpoint) { expect since.outgoing_calls("MAIL").is_empty() }
