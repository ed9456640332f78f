// What's listed when contours are matched by their level and label.
import server/scenarios { CommandResult }
import ./helpers {
  compare_days, contour, digest_of, mailed, nothing_changed, patch, square, with_tool,
}

with scenarios

test "levels match and sort by their value, and labels by their bytes" {
  speck = "[[0,0],[2,0],[0,1]]"
  previous = [contour(50, "kept", square), contour(100, "a", speck)]
  current = [
    contour(100, "A", speck),
    `{"level_cm":12.5,"label":"2","vertices":[[0,0],[2,0],[0,1]]}`,
    `{"level_cm":50.0,"label":"kept","vertices":[[0,0],[100,0],[100,100],[0,100]]}`,
    `{"level_cm":12.5,"label":"10","vertices":[[0,0],[2,0],[0,1]]}`,
    contour(5, "z", speck),
  ]
  entries = """
    5 cm "z" appeared
      Old area: none
      New area: 1 cm²
      Change:   +1 cm²

    12.5 cm "10" appeared
      Old area: none
      New area: 1 cm²
      Change:   +1 cm²

    12.5 cm "2" appeared
      Old area: none
      New area: 1 cm²
      Change:   +1 cm²

    100 cm "A" appeared
      Old area: none
      New area: 1 cm²
      Change:   +1 cm²

    100 cm "a" vanished
      Old area: 1 cm²
      New area: none
      Change:   -1 cm²
    """
  with_tool(() => {
    expect compare_days(previous, current, "--tolerance 10000 --dry-run")
      == CommandResult { stdout: digest_of("10,000 cm²", [entries]) }
  })
}

test "a new hole is a gain, and a move or growth within the tolerance isn't listed" {
  previous = [
    contour(50, "basin", patch(0, 1000, 0, 1000)),
    contour(50, "spur", patch(2000, 2300, 0, 200), "Firm."),
    contour(100, "core", square),
  ]
  current = [
    contour(50, "basin", patch(0, 1000, 0, 1000)),
    contour(50, "hole", patch(250, 750, 250, 750)),
    contour(50, "spur", patch(9000, 9300, 0, 200), "Moved."),
    contour(100, "core", patch(0, 200, 0, 100)),
  ]
  entries = """
    50 cm "hole" appeared
      Old area: none
      New area: 250,000 cm²
      Change:   +250,000 cm²
    """
  with_tool(() => {
    expect compare_days(previous, current, "--tolerance 10000 --dry-run")
      == CommandResult { stdout: digest_of("10,000 cm²", [entries]) }
  })
}

test "slow growth is never listed from day to day, but is against an older file" {
  days = [100, 200, 300].map(right => [contour(50, "a", patch(0, right, 0, 100))])
  with_tool(() => {
    expect compare_days(days[0], days[1], "--tolerance 10000") == nothing_changed
    expect compare_days(days[1], days[2], "--tolerance 10000") == nothing_changed
    expect compare_days(days[0], days[2], "--tolerance 10000") == mailed
  })
}
