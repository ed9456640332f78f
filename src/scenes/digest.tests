// When a digest is mailed or printed, and what's in it.
import server/scenarios { CommandResult, checkpoint }
import ./helpers {
  basin_digest, compare_days, contour, digest_of, expect_no_mail, expect_one_mail, isopach, mailed,
  nothing_changed, patch, with_tool,
}

with scenarios

test "a change past the tolerance is mailed to the geologist" {
  with_tool(() => {
    since = checkpoint()
    expect isopach("mon tue --tolerance 11999") == mailed
    expect_one_mail(since, "Isopach alert: 1 contour changed in tue", basin_digest)
  })
}

test "nothing is sent if nothing changed past the tolerance, or in a dry run" {
  with_tool(() => {
    since = checkpoint()
    expect isopach("mon tue --tolerance 12000") == nothing_changed
    expect isopach("mon mon --tolerance 0") == nothing_changed
    expect isopach("mon tue --tolerance 11999 --dry-run") == CommandResult { stdout: basin_digest }
    expect_no_mail(since)
  })
}

test "a note is wrapped at spaces and keeps its lines and links, and a blank one is left out" {
  link = "https://example.org/sites/north-moss/probes/2027-01-07/{"east-ditch-".repeat(4)}log.pdf"
  note = "Fibrous peat over grey clay, soft to the east of the ditch, and firmer towards the gate "
    + `where the old track runs.\r\nProbe 4:\t52 cm\u0007\n`
    + "See {link} for the log."
  current = [
    contour(50, "basin", patch(0, 300, 0, 200), note),
    contour(100, "core", patch(0, 10, 0, 10), ` \t\n`),
  ]

  // A line keeps the space that it was broken at.
  entries = """
    50 cm "basin" appeared
      Old area: none
      New area: 60,000 cm²
      Change:   +60,000 cm²
      Note:
        Fibrous peat over grey clay, soft to the east of the ditch, and firmer\u{20}
        towards the gate where the old track runs.
        Probe 4: 52 cm\u{fffd}
        See\u{20}
        {link}\u{20}
        for the log.

    100 cm "core" appeared
      Old area: none
      New area: 100 cm²
      Change:   +100 cm²
    """
  with_tool(() => {
    expect compare_days([], current, "--tolerance 10000 --dry-run")
      == CommandResult { stdout: digest_of("10,000 cm²", [entries]) }
  })
}
