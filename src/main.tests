// These tests run the real main on a simulated machine.
import server/scenarios { CommandResult, run_command, write_file }

const monday = `
  {"contours": [
    {"level_cm": 50, "label": "basin", "vertices": [[0, 0], [300, 0], [300, 200], [0, 200]]},
    {"level_cm": 100, "label": "core", "vertices": [[10, 10], [20, 10], [20, 20], [10, 20]]}
  ]}
  `

const tuesday = `
  {"contours": [
    {"level_cm": 100, "label": "core", "vertices": [[10, 10], [20, 10], [20, 20], [10, 20]]},
    {"level_cm": 50, "label": "basin", "vertices": [[0, 0], [360, 0], [360, 200], [0, 200]],
     "note": "Soft to the east."}
  ]}
  `

const basin_digest = """
  Previous contours: mon
  New contours: tue
  Tolerance: 11,999 cm²

  50 cm "basin" grew
    Old area: 60,000 cm²
    New area: 72,000 cm²
    Change:   +12,000 cm²
    Note:
      Soft to the east.

  """

const nothing_changed = CommandResult { stdout: "No contour changed past the tolerance.\n" }

fn with_tool(scene: fn()) {
  scenarios.run(main, autostart: false, files: [("mon", monday), ("tue", tuesday)], scene)
}

fn refused(message: Str) -> CommandResult {
  CommandResult { exit_code: 2, stderr: "isopach: {message}\n" }
}

test "there's a digest only for a change past the tolerance" with scenarios {
  with_tool(() => {
    expect run_command("mon tue --tolerance 11999") == CommandResult { stdout: basin_digest }
    expect run_command("mon tue --tolerance 12000") == nothing_changed
    expect run_command("mon mon --tolerance 0") == nothing_changed
  })
}

test "a bad file is named, with what's wrong in it" with scenarios {
  with_tool(() => {
    expect run_command("sun tue --tolerance 0") == refused("sun: no such file or folder")

    write_file("wed", monday.replace("[300, 0]", "[300.5, 0]"))
    expect run_command("tue wed --tolerance 0")
      == refused(`wed: "contours[0].vertices[1][0]": must be a whole number`)

    write_file("wed", monday.replace("[300, 0], [300, 200]", "[300, 200], [300, 0]"))
    expect run_command("tue wed --tolerance 0")
      == refused(`wed: the contour 50 cm "basin" crosses itself`)
  })
}

test "the tolerance has to be given, in whole square centimetres" with scenarios {
  with_tool(() => {
    result =
      run_command("mon tue" + each("", " --tolerance -1", " --tolerance 0.5", " --tolerance 5%"))
    expect result.exit_code == 2 and result.stdout == "" and result.stderr.contains("--tolerance")
  })
}
