// These tests run the real main on a simulated machine.
import server/scenarios { CommandResult, checkpoint }
import ./scenes/helpers {
  basin, basin_digest, basin_entry, bow_tie, compare_days, contour, digest_of, expect_no_mail,
  expect_one_mail, isopach, mailed, nothing_changed, patch, square, warning, wider_basin, with_tool,
}

test "a change past the tolerance is mailed to the geologist" with scenarios {
  with_tool(() => {
    since = checkpoint()
    expect isopach("mon tue --tolerance 11999") == mailed
    expect_one_mail(since, "Isopach alert: 1 contour changed in tue", basin_digest)
  })
}

test "nothing is sent if nothing changed past the tolerance, or in a dry run" with scenarios {
  with_tool(() => {
    since = checkpoint()
    expect isopach("mon tue --tolerance 12000") == nothing_changed
    expect isopach("mon mon --tolerance 0") == nothing_changed
    expect isopach("mon tue --tolerance 11999 --dry-run") == CommandResult { stdout: basin_digest }
    expect_no_mail(since)
  })
}

test "by place, new labels, a second copy and growth within the tolerance send no mail"
    with scenarios {
  previous = [
    contour(50, "1", patch(0, 300, 0, 200)),
    contour(50, "2", patch(1000, 1100, 0, 100)),
    contour(100, "3", bow_tie),
  ]
  current = [
    contour(100, "1", "[[0,100],[100,0],[100,100],[0,0]]"),
    contour(50, "3", patch(0, 350, 0, 200)),
    contour(50, "1", "[[1100,100],[1100,0],[1000,0],[1000,100],[1100,100]]"),
    contour(50, "4", patch(1000, 1100, 0, 100)),
  ]
  stderr = warning("p.json", 100, "3") + warning("n.json", 100, "1")
  with_tool(() => {
    since = checkpoint()
    expect compare_days(
      previous,
      current,
      "--tolerance 10000 --match place" + each("", " --dry-run"),
    ) == CommandResult { ..nothing_changed, stderr }
    expect_no_mail(since)
  })
}

const numbered = [
  contour(50, "1", patch(0, 300, 0, 200), "Firm."),
  contour(50, "2", patch(2000, 2100, 0, 100), "By the gate."),
]

const renumbered = [
  contour(50, "2", patch(10, 360, -5, 200), "Soft ground."),
  contour(50, "1", "[[32500000,59000000],[32500015,59000000],[32500000,59000007]]"),
]

test "by place, the digest that's printed or mailed says where to look" with scenarios {
  entries = """
    50 cm "1" appeared
      Old area: none
      New area: 52.5 cm²
      Change:   +52.5 cm²
      Box:      x 32500000 to 32500015, y 59000000 to 59000007

    50 cm "2" vanished
      Old area: 10,000 cm²
      New area: none
      Change:   -10,000 cm²
      Box:      x 2000 to 2100, y 0 to 100
      Note:
        By the gate.

    50 cm "2" grew
      Old label: "1"
      Old area: 60,000 cm²
      New area: 71,750 cm²
      Change:   +11,750 cm²
      Box:      x 10 to 360, y -5 to 200
      Note:
        Soft ground.
    """
  text = digest_of("10,000 cm²", [entries], is_by_place: true)
  with_tool(() => {
    since = checkpoint()
    expect compare_days(numbered, renumbered, "--tolerance 10000 --dry-run --match place")
      == CommandResult { stdout: text }
    expect compare_days(numbered, renumbered, "--tolerance 10000 --match place")
      == CommandResult { stdout: "Mailed a digest of 3 contours to geo@example.com.\n" }
    expect_one_mail(since, "Isopach alert: 3 contours changed in n.json", text)
  })
}

test "matching by label is the default" with scenarios {
  entries = """
    50 cm "1" shrank
      Old area: 60,000 cm²
      New area: 52.5 cm²
      Change:   -59,947.5 cm²

    50 cm "2" grew
      Old area: 10,000 cm²
      New area: 71,750 cm²
      Change:   +61,750 cm²
      Note:
        Soft ground.
    """
  options = "--tolerance 10000 --dry-run" + each("", " --match label")
  with_tool(() => {
    expect compare_days(numbered, renumbered, options)
      == CommandResult { stdout: digest_of("10,000 cm²", [entries]) }
  })
}

test "by place, nested rings keep their partners, and levels are kept apart" with scenarios {
  previous = [
    contour(50, "1", patch(0, 1000, 0, 1000)),
    contour(50, "2", patch(400, 600, 400, 600)),
    contour(100, "3", patch(0, 100, 0, 100)),
    contour(150, "4", patch(0, 50, 0, 50)),
  ]
  current = [
    contour(50, "1", patch(450, 550, 450, 550)),
    contour(50, "2", patch(0, 1100, 0, 1000)),
    contour(100, "3", patch(0, 100, 0, 100)),
    contour(100, "4", patch(0, 50, 0, 50)),
  ]
  entries = """
    50 cm "1" shrank
      Old label: "2"
      Old area: 40,000 cm²
      New area: 10,000 cm²
      Change:   -30,000 cm²
      Box:      x 450 to 550, y 450 to 550

    50 cm "2" grew
      Old label: "1"
      Old area: 1,000,000 cm²
      New area: 1,100,000 cm²
      Change:   +100,000 cm²
      Box:      x 0 to 1100, y 0 to 1000

    100 cm "4" appeared
      Old area: none
      New area: 2,500 cm²
      Change:   +2,500 cm²
      Box:      x 0 to 50, y 0 to 50

    150 cm "4" vanished
      Old area: 2,500 cm²
      New area: none
      Change:   -2,500 cm²
      Box:      x 0 to 50, y 0 to 50
    """
  with_tool(() => {
    expect compare_days(previous, current, "--tolerance 10000 --dry-run --match place")
      == CommandResult { stdout: digest_of("10,000 cm²", [entries], is_by_place: true) }
  })
}

test "by place, an even split pairs nothing, and a merged ring pairs with the nearer"
    with scenarios {
  previous = [
    contour(50, "a", patch(0, 500, 0, 100)),
    contour(100, "a", patch(0, 300, 0, 100)),
    contour(100, "b", patch(400, 500, 0, 100)),
  ]
  current = [
    contour(50, "a", patch(0, 200, 0, 100)),
    contour(50, "b", patch(300, 500, 0, 100)),
    contour(100, "a", patch(0, 500, 0, 100)),
  ]
  entries = """
    50 cm "a" vanished
      Old area: 50,000 cm²
      New area: none
      Change:   -50,000 cm²
      Box:      x 0 to 500, y 0 to 100

    50 cm "a" appeared
      Old area: none
      New area: 20,000 cm²
      Change:   +20,000 cm²
      Box:      x 0 to 200, y 0 to 100

    50 cm "b" appeared
      Old area: none
      New area: 20,000 cm²
      Change:   +20,000 cm²
      Box:      x 300 to 500, y 0 to 100

    100 cm "a" grew
      Old area: 30,000 cm²
      New area: 50,000 cm²
      Change:   +20,000 cm²
      Box:      x 0 to 500, y 0 to 100

    100 cm "b" vanished
      Old area: 10,000 cm²
      New area: none
      Change:   -10,000 cm²
      Box:      x 400 to 500, y 0 to 100
    """
  with_tool(() => {
    expect compare_days(previous, current, "--tolerance 10000 --dry-run --match place")
      == CommandResult { stdout: digest_of("10,000 cm²", [entries], is_by_place: true) }
  })
}

test "by place, there are no second choices, and touching isn't enough" with scenarios {
  previous = [
    contour(50, "A", patch(0, 400, 0, 100)),
    contour(50, "B", patch(100, 500, 0, 100)),
    contour(100, "E", patch(-100, 0, -100, 0)),
  ]
  current = [
    contour(50, "C", patch(0, 410, 0, 100)),
    contour(50, "D", patch(450, 1000, 0, 100)),
    contour(100, "F", patch(0, 100, -100, 0)),
  ]
  entries = """
    50 cm "B" vanished
      Old area: 40,000 cm²
      New area: none
      Change:   -40,000 cm²
      Box:      x 100 to 500, y 0 to 100

    50 cm "D" appeared
      Old area: none
      New area: 55,000 cm²
      Change:   +55,000 cm²
      Box:      x 450 to 1000, y 0 to 100

    100 cm "E" vanished
      Old area: 10,000 cm²
      New area: none
      Change:   -10,000 cm²
      Box:      x -100 to 0, y -100 to 0

    100 cm "F" appeared
      Old area: none
      New area: 10,000 cm²
      Change:   +10,000 cm²
      Box:      x 0 to 100, y -100 to 0
    """
  with_tool(() => {
    expect compare_days(previous, current, "--tolerance 1000 --dry-run --match place")
      == CommandResult { stdout: digest_of("1,000 cm²", [entries], is_by_place: true) }
  })
}

test "by place, a crossed outline is paired like any other" with scenarios {
  previous = [contour(100, "1", bow_tie), contour(100, "2", patch(500, 600, 0, 100))]
  current = [
    contour(100, "2", patch(0, 100, 0, 100), "Redrawn."),
    contour(100, "1", patch(500, 600, 0, 100)),
  ]
  entries = """
    100 cm "2" can't be compared
      Old label: "1"
      Old area: unknown (the outline crosses itself)
      New area: 10,000 cm²
      Change:   unknown
      Box:      x 0 to 100, y 0 to 100
      Note:
        Redrawn.
    """
  with_tool(() => {
    expect compare_days(previous, current, "--tolerance 1000000 --dry-run --match place")
      == CommandResult {
        stdout: digest_of("1,000,000 cm²", [entries], is_by_place: true),
        stderr: warning("p.json", 100, "1"),
      }
  })
}

test "the digest that's printed or mailed can be in square metres" with scenarios {
  previous = [
    contour(50, "basin", patch(0, 523_689, 0, 100)),
    contour(100, "core", patch(0, 300, 0, 200)),
  ]
  current = [
    contour(50, "basin", patch(0, 516_870, 0, 100)),
    contour(100, "core", patch(0, 360, 0, 200), "About 12,000 cm² of soft ground by the ditch."),
  ]
  entries = """
    50 cm "basin" shrank
      Old area: 5,236.89 m²
      New area: 5,168.70 m²
      Change:   -68.19 m²

    100 cm "core" grew
      Old area: 6.00 m²
      New area: 7.20 m²
      Change:   +1.20 m²
      Note:
        About 12,000 cm² of soft ground by the ditch.
    """
  text = digest_of("1.00 m²", [entries])
  with_tool(() => {
    since = checkpoint()
    expect compare_days(previous, current, "--tolerance 10000 --dry-run --units m2")
      == CommandResult { stdout: text }
    expect compare_days(previous, current, "--tolerance 10000 --units m2")
      == CommandResult { stdout: "Mailed a digest of 2 contours to geo@example.com.\n" }
    expect_one_mail(since, "Isopach alert: 2 contours changed in n.json", text)
  })
}

test "square metres run from nothing to the largest site" with scenarios {
  far = 10_000_000_000
  previous = [
    `{"level_cm":12.5,"label":"pocket","vertices":[[0,0],[25,0],[25,20],[0,20]]}`,
    contour(20, "line", "[[0,0],[10,0],[20,0]]"),
  ]
  current = [
    contour(0, "all", patch(-far, far, -far, far)),
    contour(150, "speck", patch(0, 10, 0, 10)),
  ]
  entries = """
    0 cm "all" appeared
      Old area: none
      New area: 40,000,000,000,000,000.00 m²
      Change:   +40,000,000,000,000,000.00 m²

    12.5 cm "pocket" vanished
      Old area: 0.05 m²
      New area: none
      Change:   -0.05 m²

    20 cm "line" vanished
      Old area: 0.00 m²
      New area: none
      Change:   0.00 m²

    150 cm "speck" appeared
      Old area: none
      New area: 0.01 m²
      Change:   +0.01 m²
    """
  with_tool(() => {
    expect compare_days(previous, current, "--tolerance 0 --dry-run --units m2")
      == CommandResult { stdout: digest_of("0.00 m²", [entries]) }
  })
}

test "with square metres, the tolerance is still given in square centimetres" with scenarios {
  previous = [contour(50, "a", square), contour(50, "b", patch(200, 300, 0, 100))]
  current = [contour(50, "a", patch(0, 105, 0, 100)), contour(50, "b", patch(200, 294, 0, 100))]
  entry = """
    50 cm "b" shrank
      Old area: 1.00 m²
      New area: 0.94 m²
      Change:   -0.06 m²
    """
  with_tool(() => {
    expect compare_days(previous, current, "--tolerance 500 --dry-run --units m2")
      == CommandResult { stdout: digest_of("0.05 m²", [entry]) }
  })
}

test "the units don't change whether a mail is sent, to the last square centimetre" with scenarios {
  previous = [contour(50, "a", patch(0, 300, 0, 200))]
  current = [contour(50, "a", patch(0, 350, 0, 200))]
  options = each("--units m2", "--units cm2") + each("", " --match place")
  with_tool(() => {
    since = checkpoint()
    expect compare_days(previous, current, "--tolerance 10000 --dry-run {options}")
      == nothing_changed
    expect compare_days(previous, current, "--tolerance 10000 {options}") == nothing_changed
    expect_no_mail(since)
    expect compare_days(previous, current, "--tolerance 9999 {options}") == mailed
    expect since.outgoing_calls("MAIL").size == 1
  })
}

test "with square metres, levels and boxes stay in centimetres" with scenarios {
  previous = [contour(50, "1", patch(0, 300, 0, 200)), contour(100, "1", patch(0, 150, 0, 100))]
  current = [
    contour(50, "2", patch(10, 360, -5, 215)),
    contour(100, "1", "[[0,0],[150,100],[150,0],[0,100]]"),
  ]
  entries = """
    50 cm "2" grew
      Old label: "1"
      Old area: 6.00 m²
      New area: 7.70 m²
      Change:   +1.70 m²
      Box:      x 10 to 360, y -5 to 215

    100 cm "1" can't be compared
      Old area: 1.50 m²
      New area: unknown (the outline crosses itself)
      Change:   unknown
      Box:      x 0 to 150, y 0 to 100
    """
  text = digest_of("1.00 m²", [entries], is_by_place: true)
  with_tool(() => {
    expect compare_days(previous, current, "--tolerance 10000 --dry-run --match place --units m2")
      == CommandResult { stdout: text, stderr: warning("n.json", 100, "1") }
  })
}

test "square centimetres are the default" with scenarios {
  pocket_entry = """
    150 cm "pocket" appeared
      Old area: none
      New area: 52.5 cm²
      Change:   +52.5 cm²
    """
  current = [wider_basin, contour(150, "pocket", "[[90,90],[105,90],[90,97]]")]
  with_tool(() => {
    expect compare_days([basin], current, "--tolerance 10000 --dry-run" + each("", " --units cm2"))
      == CommandResult { stdout: digest_of("10,000 cm²", [basin_entry, pocket_entry]) }
  })
}
