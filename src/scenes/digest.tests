// When a digest is mailed or printed, and what's in it.
import server/scenarios { CommandResult, checkpoint }
import ./helpers {
  basin_digest, expect_no_mail, expect_one_mail, isopach, mailed, nothing_changed, with_tool,
}

with scenarios

test "a change past the tolerance is mailed to the geologist" {
  with_tool(() => {
    since = checkpoint()
    expect isopach("mon tue --tolerance 11999") == mailed
    expect_one_mail(since, "Isopach alert: 1 contour changed in tue", basin_digest)
  })
}

test "nothing is sent if nothing changed past the tolerance, or in a dry run" {
  with_tool(() => {
    since = checkpoint()
    expect isopach("mon tue --tolerance 12000") == nothing_changed
    expect isopach("mon mon --tolerance 0") == nothing_changed
    expect isopach("mon tue --tolerance 11999 --dry-run") == CommandResult { stdout: basin_digest }
    expect_no_mail(since)
  })
}
