// How an outline that crosses itself is listed, and named on standard error.
import server/scenarios { CommandResult, checkpoint }
import ./helpers {
  basin, basin_entry, bow_tie, compare_days, contour, crossed_core, digest_of, expect_no_mail,
  expect_one_mail, mailed, nothing_changed, square, warning, wider_basin, with_tool,
}

with scenarios

test "yesterday's crossing doesn't hold back the rest of the site" {
  core_entry = """
    100 cm "core" can't be compared
      Old area: unknown (the outline crosses itself)
      New area: 10,000 cm²
      Change:   unknown
    """
  with_tool(() => {
    today = [contour(100, "core", square), wider_basin]
    expect compare_days([basin, crossed_core], today, "--tolerance 10000 --dry-run")
      == CommandResult {
        stdout: digest_of("10,000 cm²", [basin_entry, core_entry]),
        stderr: warning("p.json", 100, "core"),
      }
  })
}

test "a new crossing is enough to send a digest, whatever the tolerance" {
  core_entry = """
    100 cm "core" can't be compared
      Old area: 10,000 cm²
      New area: unknown (the outline crosses itself)
      Change:   unknown
      Note:
        Traced in the rain.
    """
  (text, stderr) = (digest_of("1,000,000 cm²", [core_entry]), warning("n.json", 100, "core"))
  previous = [contour(100, "core", square, "Old note.")]
  current = [contour(100, "core", bow_tie, "Traced in the rain.")]
  with_tool(() => {
    since = checkpoint()
    expect compare_days(previous, current, "--tolerance 1000000 --dry-run")
      == CommandResult { stdout: text, stderr }
    expect compare_days(previous, current, "--tolerance 1000000")
      == CommandResult { ..mailed, stderr }
    expect_one_mail(since, "Isopach alert: 1 contour changed in n.json", text)
  })
}

test "a crossed outline in just one file vanishes or appears, in its place" {
  west_entry = """
    25 cm "west" vanished
      Old area: unknown (the outline crosses itself)
      New area: none
      Change:   unknown
      Note:
        Drained.
    """
  east_entry = """
    75 cm "east" appeared
      Old area: none
      New area: unknown (the outline crosses itself)
      Change:   unknown
    """
  previous = [contour(25, "west", bow_tie, "Drained."), basin]
  current = [wider_basin, contour(75, "east", bow_tie)]
  with_tool(() => {
    expect compare_days(previous, current, "--tolerance 10000 --dry-run") == CommandResult {
      stdout: digest_of("10,000 cm²", [west_entry, basin_entry, east_entry]),
      stderr: warning("p.json", 25, "west") + warning("n.json", 75, "east"),
    }
  })
}

test "an unchanged crossing sends nothing, but is named for each file" {
  turned = "[[100,0],[100,100],[100,100],[0,0],[0,100],[100,0]]"
  current = [basin, contour(100, "core", turned, "Not redrawn yet.")]
  stderr = warning("p.json", 100, "core") + warning("n.json", 100, "core")
  with_tool(() => {
    since = checkpoint()
    expect compare_days([basin, crossed_core], current, "--tolerance 0" + each("", " --dry-run"))
      == CommandResult { ..nothing_changed, stderr }
    expect_no_mail(since)
  })
}

test "of two outlines that still cross, only the redrawn one is listed" {
  core_entry = """
    100 cm "core" can't be compared
      Old area: unknown (the outline crosses itself)
      New area: unknown (the outline crosses itself)
      Change:   unknown
    """
  knot = contour(100, "knot", bow_tie)
  current = [contour(100, "core", "[[0,0],[101,101],[101,0],[0,101]]"), knot]
  with_tool(() => {
    expect compare_days([crossed_core, knot], current, "--tolerance 10000 --dry-run")
      == CommandResult {
        stdout: digest_of("10,000 cm²", [core_entry]),
        stderr: warning("p.json", 100, "core")
          + warning("p.json", 100, "knot")
          + warning("n.json", 100, "core")
          + warning("n.json", 100, "knot"),
      }
  })
}

test "a crossed outline that's exported with points is unchanged" {
  exported = [
    contour(50, "basin", "[[-0.0,0.0],[360.0,0],[3.6e2,2E2],[0,200.000]]"),
    contour(100, "core", "[[0.0,0.0],[100.0,1e2],[100.0,0.0],[0.0,100.0]]"),
  ]
  with_tool(() => {
    expect compare_days([basin, crossed_core], exported, "--tolerance 10000 --dry-run")
      == CommandResult {
        stdout: digest_of("10,000 cm²", [basin_entry]),
        stderr: warning("p.json", 100, "core") + warning("n.json", 100, "core"),
      }
  })
}

test "an outline that only touches itself has an area, and isn't named" {
  current = [
    contour(50, "saddle", "[[0,0],[200,200],[400,0],[400,400],[200,200],[0,400]]"),
    contour(50, "spike", "[[0,0],[400,0],[900,100],[400,0],[400,400]]"),
    contour(50, "pinwheel", "[[600,200],[200,200],[400,0],[600,0],[0,200],[0,0]]"),
  ]
  entries = """
    50 cm "pinwheel" appeared
      Old area: none
      New area: 60,000 cm²
      Change:   +60,000 cm²

    50 cm "saddle" appeared
      Old area: none
      New area: 80,000 cm²
      Change:   +80,000 cm²

    50 cm "spike" appeared
      Old area: none
      New area: 80,000 cm²
      Change:   +80,000 cm²
    """
  with_tool(() => {
    expect compare_days([], current, "--tolerance 0 --dry-run")
      == CommandResult { stdout: digest_of("0 cm²", [entries]) }
  })
}
