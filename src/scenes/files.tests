// Which contour files are refused, and how the mistake is reported.
import server/scenarios { CommandResult, checkpoint, write_file }
import ./helpers {
  basin, basin_entry, compare_days, contour, crossed_core, digest_of, expect_no_mail, isopach,
  monday, refused, square, wider_basin, with_tool,
}

with scenarios

fn half_pair(file: Str, place: Str) -> CommandResult {
  refused("{file}: has half of a surrogate pair at {place}")
}

fn not_utf8(file: Str, place: Str) -> CommandResult {
  refused("{file}: must be JSON in UTF-8, but has an invalid byte at {place}")
}

// The pocket's note starts at line 4, column 101.
fn site_with_note(note: [u8]) -> List<u8> {
  start = """
    \{"contours": [
      \{"level_cm": 50, "label": "basin", "vertices": [[0, 0], [360, 0], [360, 200], [0, 200]], "note": "Firm."\},
      \{"level_cm": 100, "label": "ditch", "vertices": [[0, 0], [100, 0], [100, 200], [0, 200]]\},
      \{"level_cm": 150, "label": "pocket", "vertices": [[0, 0], [50, 0], [50, 200], [0, 200]], "note": "
    """
  concat([start, note, "\"\}\n]\}\n"])
}

test "a bad file is named, with what's wrong in it" {
  with_tool(() => {
    expect isopach("sun tue --tolerance 0") == refused("sun: no such file or folder")

    write_file("wed", monday.replace("[300, 0]", "[300.5, 0]"))
    expect isopach("tue wed --tolerance 0")
      == refused(`wed: "contours[0].vertices[1][0]": must be a whole number`)

    write_file("wed", monday.replace("[300, 0]", "[300.00000000000000000001, 0]"))
    expect isopach("tue wed --tolerance 0 --dry-run")
      == refused(`wed: "contours[0].vertices[1][0]": must be a whole number`)
  })
}

test "a repeated name still stops the run, even if one of the two crosses itself" {
  current = [wider_basin, crossed_core, contour(100, "core", square)]
  with_tool(() => {
    expect compare_days([basin], current, "--tolerance 10000 --dry-run")
      == refused(`n.json: there's more than one contour 100 cm "core"`)
  })
}

test "by place, a repeated level and label still stops the run" {
  with_tool(() => {
    expect compare_days([basin], [basin, wider_basin], "--tolerance 0 --match place")
      == refused(`n.json: there's more than one contour 50 cm "basin"`)
  })
}

test "a bad character in either file is refused with its place, and nothing is sent" {
  arguments = each("mon wed", "wed tue") + " --tolerance 0" + each("", " --dry-run")
  with_tool(() => {
    since = checkpoint()
    write_file("wed", site_with_note(`Soft \ud83d`))
    expect isopach(arguments) == half_pair("wed", "line 4, column 106")

    write_file("wed", site_with_note(concat(["By the caf", [0xe9]])))
    expect isopach(arguments) == not_utf8("wed", "line 4, column 111")
    expect_no_mail(since)
  })
}

test "the first half pair is placed by the characters that are written, after any byte-order mark" {
  rest = `", "vertices": [[0, 0], [300, 0], [300, 200], [0, 200]]}]}`
  from_windows = [
    "\u{feff}" + `{"contours": [`,
    `  {"level_cm": 50, "label": "basin", "vertices": [[0, 0], [360, 0], [360, 200], [0, 200]]},`,
    `  {"level_cm": 150, "label": "pocket", "vertices": [[0, 0], [50, 0], [50, 200], [0, 200]], "note": "\ud83d\ud83d\ude00"},`,
    `  {"level_cm": 100, "label": "ditch", "vertices": [[0, 0], [100, 0], [100, 200], [0, 200]], "note": "\udc00"}`,
    "]\}\r\n",
  ]
  (source, place) = each(
    (
      `{"contours": [{"level_cm": 50, "label": "é \u00e9 \ud83d\ude00 \\ud83d \ude00` + rest,
      "line 1, column 72",
    ),
    ("\u{feff}" + `{"contours": [{"level_cm": 50, "label": "x\uD83D` + rest, "line 1, column 43"),
    (from_windows.join("\r\n"), "line 3, column 101"),
  )
  with_tool(() => {
    write_file("wed", source)
    expect isopach("mon wed --tolerance 10000 --dry-run") == half_pair("wed", place)
  })
}

test "a whole pair and an escaped backslash are no mistake" {
  noted = wider_basin.replace(`"note":""`, `"note":"Soft \ud83d\ude00 by the café, see C:\\ud83d"`)
  entry = basin_entry + "\n  Note:\n    Soft 😀 by the café, see C:\\ud83d"
  with_tool(() => {
    expect compare_days([basin], [noted], "--tolerance 10000 --dry-run")
      == CommandResult { stdout: digest_of("10,000 cm²", [entry]) }
  })
}

test "a misspelled field stops the run, so that no note is lost" {
  misspelled = wider_basin.replace(`"note":""`, `"notes":"Soft."`)
  with_tool(() => {
    result = compare_days([basin], [misspelled], "--tolerance 10000 --dry-run")
    expect result.exit_code == 2 and result.stdout == "" and result.stderr.contains("notes")
  })
}
