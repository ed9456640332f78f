// What's listed with --match place, and how that differs from the default.
import server/scenarios { CommandResult, checkpoint }
import ./helpers {
  bow_tie, compare_days, contour, digest_of, expect_no_mail, expect_one_mail, nothing_changed,
  patch, square, warning, with_tool,
}

with scenarios

const numbered = [
  contour(50, "1", patch(0, 300, 0, 200), "Firm."),
  contour(50, "2", patch(2000, 2100, 0, 100), "By the gate."),
]

const renumbered = [
  contour(50, "2", patch(10, 360, -5, 200), "Soft ground."),
  contour(50, "1", "[[32500000,59000000],[32500015,59000000],[32500000,59000007]]"),
]

test "by place, the digest that's printed or mailed says where to look" {
  entries = """
    50 cm "1" appeared
      Old area: none
      New area: 52.5 cm²
      Change:   +52.5 cm²
      Box:      x 32500000 to 32500015, y 59000000 to 59000007

    50 cm "2" vanished
      Old area: 10,000 cm²
      New area: none
      Change:   -10,000 cm²
      Box:      x 2000 to 2100, y 0 to 100
      Note:
        By the gate.

    50 cm "2" grew
      Old label: "1"
      Old area: 60,000 cm²
      New area: 71,750 cm²
      Change:   +11,750 cm²
      Box:      x 10 to 360, y -5 to 200
      Note:
        Soft ground.
    """
  text = digest_of("10,000 cm²", [entries], is_by_place: true)
  with_tool(() => {
    since = checkpoint()
    expect compare_days(numbered, renumbered, "--tolerance 10000 --dry-run --match place")
      == CommandResult { stdout: text }
    expect compare_days(numbered, renumbered, "--tolerance 10000 --match place")
      == CommandResult { stdout: "Mailed a digest of 3 contours to geo@example.com.\n" }
    expect_one_mail(since, "Isopach alert: 3 contours changed in n.json", text)
  })
}

test "matching by label is the default" {
  entries = """
    50 cm "1" shrank
      Old area: 60,000 cm²
      New area: 52.5 cm²
      Change:   -59,947.5 cm²

    50 cm "2" grew
      Old area: 10,000 cm²
      New area: 71,750 cm²
      Change:   +61,750 cm²
      Note:
        Soft ground.
    """
  options = "--tolerance 10000 --dry-run" + each("", " --match label")
  with_tool(() => {
    expect compare_days(numbered, renumbered, options)
      == CommandResult { stdout: digest_of("10,000 cm²", [entries]) }
  })
}

test "by place, new labels, a second copy and growth within the tolerance send no mail" {
  previous = [
    contour(50, "1", patch(0, 300, 0, 200)),
    contour(50, "2", patch(1000, 1100, 0, 100)),
    contour(100, "3", bow_tie),
  ]
  current = [
    contour(100, "1", "[[0,100],[100,0],[100,100],[0,0]]"),
    contour(50, "3", patch(0, 350, 0, 200)),
    contour(50, "1", "[[1100,100],[1100,0],[1000,0],[1000,100],[1100,100]]"),
    contour(50, "4", patch(1000, 1100, 0, 100)),
  ]
  stderr = warning("p.json", 100, "3") + warning("n.json", 100, "1")
  with_tool(() => {
    since = checkpoint()
    expect compare_days(
      previous,
      current,
      "--tolerance 10000 --match place" + each("", " --dry-run"),
    ) == CommandResult { ..nothing_changed, stderr }
    expect_no_mail(since)
  })
}

test "by place, nested rings keep their partners, and levels are kept apart" {
  previous = [
    contour(50, "1", patch(0, 1000, 0, 1000)),
    contour(50, "2", patch(400, 600, 400, 600)),
    contour(100, "3", patch(0, 100, 0, 100)),
    contour(150, "4", patch(0, 50, 0, 50)),
  ]
  current = [
    contour(50, "1", patch(450, 550, 450, 550)),
    contour(50, "2", patch(0, 1100, 0, 1000)),
    contour(100, "3", patch(0, 100, 0, 100)),
    contour(100, "4", patch(0, 50, 0, 50)),
  ]
  entries = """
    50 cm "1" shrank
      Old label: "2"
      Old area: 40,000 cm²
      New area: 10,000 cm²
      Change:   -30,000 cm²
      Box:      x 450 to 550, y 450 to 550

    50 cm "2" grew
      Old label: "1"
      Old area: 1,000,000 cm²
      New area: 1,100,000 cm²
      Change:   +100,000 cm²
      Box:      x 0 to 1100, y 0 to 1000

    100 cm "4" appeared
      Old area: none
      New area: 2,500 cm²
      Change:   +2,500 cm²
      Box:      x 0 to 50, y 0 to 50

    150 cm "4" vanished
      Old area: 2,500 cm²
      New area: none
      Change:   -2,500 cm²
      Box:      x 0 to 50, y 0 to 50
    """
  with_tool(() => {
    expect compare_days(previous, current, "--tolerance 10000 --dry-run --match place")
      == CommandResult { stdout: digest_of("10,000 cm²", [entries], is_by_place: true) }
  })
}

test "by place, an even split pairs nothing, and a merged ring pairs with the nearer" {
  previous = [
    contour(50, "a", patch(0, 500, 0, 100)),
    contour(100, "a", patch(0, 300, 0, 100)),
    contour(100, "b", patch(400, 500, 0, 100)),
  ]
  current = [
    contour(50, "a", patch(0, 200, 0, 100)),
    contour(50, "b", patch(300, 500, 0, 100)),
    contour(100, "a", patch(0, 500, 0, 100)),
  ]
  entries = """
    50 cm "a" vanished
      Old area: 50,000 cm²
      New area: none
      Change:   -50,000 cm²
      Box:      x 0 to 500, y 0 to 100

    50 cm "a" appeared
      Old area: none
      New area: 20,000 cm²
      Change:   +20,000 cm²
      Box:      x 0 to 200, y 0 to 100

    50 cm "b" appeared
      Old area: none
      New area: 20,000 cm²
      Change:   +20,000 cm²
      Box:      x 300 to 500, y 0 to 100

    100 cm "a" grew
      Old area: 30,000 cm²
      New area: 50,000 cm²
      Change:   +20,000 cm²
      Box:      x 0 to 500, y 0 to 100

    100 cm "b" vanished
      Old area: 10,000 cm²
      New area: none
      Change:   -10,000 cm²
      Box:      x 400 to 500, y 0 to 100
    """
  with_tool(() => {
    expect compare_days(previous, current, "--tolerance 10000 --dry-run --match place")
      == CommandResult { stdout: digest_of("10,000 cm²", [entries], is_by_place: true) }
  })
}

test "by place, there are no second choices, and touching isn't enough" {
  previous = [
    contour(50, "A", patch(0, 400, 0, 100)),
    contour(50, "B", patch(100, 500, 0, 100)),
    contour(100, "E", patch(-100, 0, -100, 0)),
  ]
  current = [
    contour(50, "C", patch(0, 410, 0, 100)),
    contour(50, "D", patch(450, 1000, 0, 100)),
    contour(100, "F", patch(0, 100, -100, 0)),
  ]
  entries = """
    50 cm "B" vanished
      Old area: 40,000 cm²
      New area: none
      Change:   -40,000 cm²
      Box:      x 100 to 500, y 0 to 100

    50 cm "D" appeared
      Old area: none
      New area: 55,000 cm²
      Change:   +55,000 cm²
      Box:      x 450 to 1000, y 0 to 100

    100 cm "E" vanished
      Old area: 10,000 cm²
      New area: none
      Change:   -10,000 cm²
      Box:      x -100 to 0, y -100 to 0

    100 cm "F" appeared
      Old area: none
      New area: 10,000 cm²
      Change:   +10,000 cm²
      Box:      x 0 to 100, y -100 to 0
    """
  with_tool(() => {
    expect compare_days(previous, current, "--tolerance 1000 --dry-run --match place")
      == CommandResult { stdout: digest_of("1,000 cm²", [entries], is_by_place: true) }
  })
}

test "by place, a crossed outline is paired like any other" {
  previous = [contour(100, "1", bow_tie), contour(100, "2", patch(500, 600, 0, 100))]
  current = [
    contour(100, "2", patch(0, 100, 0, 100), "Redrawn."),
    contour(100, "1", patch(500, 600, 0, 100)),
  ]
  entries = """
    100 cm "2" can't be compared
      Old label: "1"
      Old area: unknown (the outline crosses itself)
      New area: 10,000 cm²
      Change:   unknown
      Box:      x 0 to 100, y 0 to 100
      Note:
        Redrawn.
    """
  with_tool(() => {
    expect compare_days(previous, current, "--tolerance 1000000 --dry-run --match place")
      == CommandResult {
        stdout: digest_of("1,000,000 cm²", [entries], is_by_place: true),
        stderr: warning("p.json", 100, "1"),
      }
  })
}

test "by place, an outline that's flat and redrawn, or is given another level, vanishes and appears" {
  previous = [contour(50, "1", "[[0,0],[100,0],[200,0]]"), contour(100, "2", square)]
  current = [contour(50, "1", "[[0,0],[100,0],[300,0]]"), contour(150, "2", square)]
  entries = """
    50 cm "1" vanished
      Old area: 0 cm²
      New area: none
      Change:   0 cm²
      Box:      x 0 to 200, y 0 to 0

    50 cm "1" appeared
      Old area: none
      New area: 0 cm²
      Change:   0 cm²
      Box:      x 0 to 300, y 0 to 0

    100 cm "2" vanished
      Old area: 10,000 cm²
      New area: none
      Change:   -10,000 cm²
      Box:      x 0 to 100, y 0 to 100

    150 cm "2" appeared
      Old area: none
      New area: 10,000 cm²
      Change:   +10,000 cm²
      Box:      x 0 to 100, y 0 to 100
    """
  with_tool(() => {
    expect compare_days(previous, current, "--tolerance 1000000 --dry-run --match place")
      == CommandResult { stdout: digest_of("1,000,000 cm²", [entries], is_by_place: true) }
  })
}
