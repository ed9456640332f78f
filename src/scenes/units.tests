// How --units shows areas, and what it leaves alone.
import server/scenarios { CommandResult, checkpoint }
import ./helpers {
  basin, basin_entry, compare_days, contour, digest_of, expect_no_mail, expect_one_mail, mailed,
  nothing_changed, patch, square, warning, wider_basin, with_tool,
}

with scenarios

test "square centimetres are the default" {
  pocket_entry = """
    150 cm "pocket" appeared
      Old area: none
      New area: 52.5 cm²
      Change:   +52.5 cm²
    """
  current = [wider_basin, contour(150, "pocket", "[[90,90],[105,90],[90,97]]")]
  with_tool(() => {
    expect compare_days([basin], current, "--tolerance 10000 --dry-run" + each("", " --units cm2"))
      == CommandResult { stdout: digest_of("10,000 cm²", [basin_entry, pocket_entry]) }
  })
}

test "the digest that's printed or mailed can be in square metres" {
  previous = [
    contour(50, "basin", patch(0, 523_689, 0, 100)),
    contour(100, "core", patch(0, 300, 0, 200)),
  ]
  current = [
    contour(50, "basin", patch(0, 516_870, 0, 100)),
    contour(100, "core", patch(0, 360, 0, 200), "About 12,000 cm² of soft ground by the ditch."),
  ]
  entries = """
    50 cm "basin" shrank
      Old area: 5,236.89 m²
      New area: 5,168.70 m²
      Change:   -68.19 m²

    100 cm "core" grew
      Old area: 6.00 m²
      New area: 7.20 m²
      Change:   +1.20 m²
      Note:
        About 12,000 cm² of soft ground by the ditch.
    """
  text = digest_of("1.00 m²", [entries])
  with_tool(() => {
    since = checkpoint()
    expect compare_days(previous, current, "--tolerance 10000 --dry-run --units m2")
      == CommandResult { stdout: text }
    expect compare_days(previous, current, "--tolerance 10000 --units m2")
      == CommandResult { stdout: "Mailed a digest of 2 contours to geo@example.com.\n" }
    expect_one_mail(since, "Isopach alert: 2 contours changed in n.json", text)
  })
}

test "square metres run from nothing to the largest site" {
  far = 10_000_000_000
  previous = [
    `{"level_cm":12.5,"label":"pocket","vertices":[[0,0],[25,0],[25,20],[0,20]]}`,
    contour(20, "line", "[[0,0],[10,0],[20,0]]"),
  ]
  current = [
    contour(0, "all", patch(-far, far, -far, far)),
    contour(150, "speck", patch(0, 10, 0, 10)),
  ]
  entries = """
    0 cm "all" appeared
      Old area: none
      New area: 40,000,000,000,000,000.00 m²
      Change:   +40,000,000,000,000,000.00 m²

    12.5 cm "pocket" vanished
      Old area: 0.05 m²
      New area: none
      Change:   -0.05 m²

    20 cm "line" vanished
      Old area: 0.00 m²
      New area: none
      Change:   0.00 m²

    150 cm "speck" appeared
      Old area: none
      New area: 0.01 m²
      Change:   +0.01 m²
    """
  with_tool(() => {
    expect compare_days(previous, current, "--tolerance 0 --dry-run --units m2")
      == CommandResult { stdout: digest_of("0.00 m²", [entries]) }
  })
}

test "with square metres, the tolerance is still given in square centimetres" {
  previous = [contour(50, "a", square), contour(50, "b", patch(200, 300, 0, 100))]
  current = [contour(50, "a", patch(0, 105, 0, 100)), contour(50, "b", patch(200, 294, 0, 100))]
  entry = """
    50 cm "b" shrank
      Old area: 1.00 m²
      New area: 0.94 m²
      Change:   -0.06 m²
    """
  with_tool(() => {
    expect compare_days(previous, current, "--tolerance 500 --dry-run --units m2")
      == CommandResult { stdout: digest_of("0.05 m²", [entry]) }
  })
}

test "the units don't change whether a mail is sent, to the last square centimetre" {
  previous = [contour(50, "a", patch(0, 300, 0, 200))]
  current = [contour(50, "a", patch(0, 350, 0, 200))]
  options = each("--units m2", "--units cm2") + each("", " --match place")
  with_tool(() => {
    since = checkpoint()
    expect compare_days(previous, current, "--tolerance 10000 --dry-run {options}")
      == nothing_changed
    expect compare_days(previous, current, "--tolerance 10000 {options}") == nothing_changed
    expect_no_mail(since)
    expect compare_days(previous, current, "--tolerance 9999 {options}") == mailed
    expect since.outgoing_calls("MAIL").size == 1
  })
}

test "with square metres, levels and boxes stay in centimetres" {
  previous = [contour(50, "1", patch(0, 300, 0, 200)), contour(100, "1", patch(0, 150, 0, 100))]
  current = [
    contour(50, "2", patch(10, 360, -5, 215)),
    contour(100, "1", "[[0,0],[150,100],[150,0],[0,100]]"),
  ]
  entries = """
    50 cm "2" grew
      Old label: "1"
      Old area: 6.00 m²
      New area: 7.70 m²
      Change:   +1.70 m²
      Box:      x 10 to 360, y -5 to 215

    100 cm "1" can't be compared
      Old area: 1.50 m²
      New area: unknown (the outline crosses itself)
      Change:   unknown
      Box:      x 0 to 150, y 0 to 100
    """
  text = digest_of("1.00 m²", [entries], is_by_place: true)
  with_tool(() => {
    expect compare_days(previous, current, "--tolerance 10000 --dry-run --match place --units m2")
      == CommandResult { stdout: text, stderr: warning("n.json", 100, "1") }
  })
}

test "a figure in square metres has as many places as it needs to be exact" {
  previous = [contour(50, "basin", patch(0, 7237, 0, 7237))]
  current = [
    contour(50, "basin", patch(0, 7237, 0, 7001)),
    contour(100, "core", patch(0, 5, 0, 10)),
    contour(150, "speck", "[[0,0],[1,0],[0,1]]"),
  ]
  entries = """
    50 cm "basin" shrank
      Old area: 5,237.4169 m²
      New area: 5,066.6237 m²
      Change:   -170.7932 m²

    100 cm "core" appeared
      Old area: none
      New area: 0.005 m²
      Change:   +0.005 m²

    150 cm "speck" appeared
      Old area: none
      New area: 0.00005 m²
      Change:   +0.00005 m²
    """
  with_tool(() => {
    expect compare_days(previous, current, "--tolerance 25 --dry-run --units m2")
      == CommandResult { stdout: digest_of("0.0025 m²", [entries]) }
  })
}
