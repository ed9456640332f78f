import ./pieces { Piece }
import ./survey { Name }

const days = Comparison { previous_file: "mon.json", current_file: "tue.json", tolerance: 5000 }

fn change(label: Str, shift: Shift, note: Str = "") -> Change {
  Change { name: Name { level: 50, label }, shift, note }
}

test "each kind of change shows its old area, its new area and the difference" {
  (small, large) = (Area { halves: 120_000 }, Area { halves: 144_001 })
  listed = [
    change("a", :resized(small, large), "Soft.\nProbe again."),
    change("b", :resized(large, small)),
    change("c", :appeared(small)),
    change("d", :vanished(Area { halves: 1 })),
  ]
  expect subject(days, listed) == "Isopach alert: 4 contours changed in tue.json"
  expect body(days, listed) == """
    Previous contours: mon.json
    New contours: tue.json
    Tolerance: 5,000 cm²

    50 cm "a" grew
      Old area: 60,000 cm²
      New area: 72,000.5 cm²
      Change:   +12,000.5 cm²
      Note:
        Soft.
        Probe again.

    50 cm "b" shrank
      Old area: 72,000.5 cm²
      New area: 60,000 cm²
      Change:   -12,000.5 cm²

    50 cm "c" appeared
      Old area: none
      New area: 60,000 cm²
      Change:   +60,000 cm²

    50 cm "d" vanished
      Old area: 0.5 cm²
      New area: none
      Change:   -0.5 cm²

    """
}

test "an unknown area makes the change unknown, and the other day's area is still shown" {
  known = Area { halves: 20_001 }
  listed = [
    change("a", :incomparable(none, known), "Redrawn."),
    change("b", :incomparable(known, none)),
    change("c", :incomparable(none, none)),
    change("d", :appeared(none)),
    change("e", :vanished(none)),
  ]
  expect subject(days, listed) == "Isopach alert: 5 contours changed in tue.json"
  expect body(days, listed) == """
    Previous contours: mon.json
    New contours: tue.json
    Tolerance: 5,000 cm²

    50 cm "a" can't be compared
      Old area: unknown (the outline crosses itself)
      New area: 10,000.5 cm²
      Change:   unknown
      Note:
        Redrawn.

    50 cm "b" can't be compared
      Old area: 10,000.5 cm²
      New area: unknown (the outline crosses itself)
      Change:   unknown

    50 cm "c" can't be compared
      Old area: unknown (the outline crosses itself)
      New area: unknown (the outline crosses itself)
      Change:   unknown

    50 cm "d" appeared
      Old area: none
      New area: unknown (the outline crosses itself)
      Change:   unknown

    50 cm "e" vanished
      Old area: unknown (the outline crosses itself)
      New area: none
      Change:   unknown

    """
}

const by_place = Comparison { ..days, matching: :place }

const far_corner = Bounds {
  left: -10_000_000_000,
  right: -10_000_000_000,
  bottom: -10_000_000_000,
  top: -10_000_000_000,
}

test "by place, an entry has any old label, and its box on one line with no commas in its figures" {
  grown = change("2", :resized(Area { halves: 120_000 }, Area { halves: 143_500 }), "Soft ground.")
  listed = [
    Change { ..grown, old_label: "1", box: Bounds { left: 10, right: 360, bottom: -5, top: 200 } },
    Change { ..change("3", :incomparable(none, none)), old_label: "", box: far_corner },
  ]
  expect subject(by_place, listed) == "Isopach alert: 2 contours changed in tue.json"
  expect body(by_place, listed) == """
    Previous contours: mon.json
    New contours: tue.json
    Tolerance: 5,000 cm²
    Matched by: place

    50 cm "2" grew
      Old label: "1"
      Old area: 60,000 cm²
      New area: 71,750 cm²
      Change:   +11,750 cm²
      Box:      x 10 to 360, y -5 to 200
      Note:
        Soft ground.

    50 cm "3" can't be compared
      Old label: ""
      Old area: unknown (the outline crosses itself)
      New area: unknown (the outline crosses itself)
      Change:   unknown
      Box:      x -10000000000 to -10000000000, y -10000000000 to -10000000000

    """
}

fn relabelled(old_label: Str) -> List<Text> {
  listed = [Change { ..change("a", :incomparable(none, none)), old_label, box: far_corner }]
  body(by_place, listed).lines().map(line => "{line}")
}

test "an old label is quoted and wrapped like a title's" {
  expect relabelled("a\"b\\\n\u{202e}")[6] == "  Old label: \"a\\\"b\\\\\\n\u{fffd}\""

  label = "泥".repeat(1000)
  lines = relabelled(label)
  expect lines.all(line => line.size < 998)
  expect lines.map(line => line.trim_prefix("    ")).join("").contains("  Old label: \"{label}\"")
}

expect difference_text(0, :cm2) == "0 cm²"

expect area_text(Area { halves: 800_000_000_000_000_000_000 }, :cm2)
  == "400,000,000,000,000,000,000 cm²"

test square_metres_text {
  0                           => "0.00 m²"
  1000                        => "0.05 m²"
  20_000                      => "1.00 m²"
  104_737_800                 => "5,236.89 m²"
  800_000_000_000_000_000_000 => "40,000,000,000,000,000.00 m²"

  // Two places would round these.
  1                           => "0.00005 m²"
  100                         => "0.005 m²"
  19_999                      => "0.99995 m²"
  104_737_898                 => "5,236.8949 m²"
  799_999_999_999_999_999_999 => "39,999,999,999,999,999.99995 m²"
}

test "a figure in square metres reads back as its area, with no more places than it needs" {
  for halves in 0..=40_000 {
    (whole, some(decimals)) =
      square_metres_text(halves).trim_suffix(" m²").cut('.') else panic("expected a point")
    expect decimals.size == 2 or (decimals.size > 2 and not decimals.ends_with("0"))
    expect (whole + decimals.pad_end(5, '0')).to_int() == 5 * halves
  }
}

test "in square metres, the smallest change still shows, and only the figures are converted" {
  (before, after) = (Area { halves: 120_000 }, Area { halves: 120_001 })
  listed = [
    change("9 cm²", :resized(before, after), "About 12,000 cm²."),
    change("b", :resized(after, before)),
    change("c", :vanished(Area { halves: 0 })),
    change("d", :incomparable(none, before)),
  ]
  comparison = Comparison { ..days, tolerance: 1, units: :m2 }
  expect subject(comparison, listed) == subject(days, listed)
  expect body(comparison, listed) == """
    Previous contours: mon.json
    New contours: tue.json
    Tolerance: 0.0001 m²

    50 cm "9 cm²" grew
      Old area: 6.00 m²
      New area: 6.00005 m²
      Change:   +0.00005 m²
      Note:
        About 12,000 cm².

    50 cm "b" shrank
      Old area: 6.00005 m²
      New area: 6.00 m²
      Change:   -0.00005 m²

    50 cm "c" vanished
      Old area: 0.00 m²
      New area: none
      Change:   0.00 m²

    50 cm "d" can't be compared
      Old area: unknown (the outline crosses itself)
      New area: 6.00 m²
      Change:   unknown

    """
}

test "the largest tolerance is shown exactly in square metres" {
  comparison = Comparison { ..days, tolerance: Int.max_value(), units: :m2 }
  expect body(comparison, []).lines()[2] == "Tolerance: 922,337,203,685,477.5807 m²"
}

test "a long label is wrapped like a note" {
  label = "泥".repeat(1000)
  lines = body(days, [change(label, :appeared(Area { halves: 2 }))]).lines()
  expect lines.all(line => line.size < 998)
  expect lines.map(line => line.trim_prefix("    ")).join("").contains(label)
}

test "no label or note can pass for another contour's entry" (label: Text, note: Text) {
  forged = "\n60 cm \"b\" vanished\n"
  text = body(days, [change(label + forged, :appeared(Area { halves: 2 }), note + forged)])
  expect not text.contains(forged)
}

test "a mark of text direction is replaced in a label, a note or a file's name" {
  comparison = Comparison { ..days, current_file: "tue\u{202e}.json" }
  listed = [change("a\u{202e}b", :appeared(Area { halves: 2 }), "Probed to \u{2067}21 cm.")]
  expect subject(comparison, listed) == "Isopach alert: 1 contour changed in tue\u{fffd}.json"

  lines = body(comparison, listed).lines()
  expect lines[1] == "New contours: tue\u{fffd}.json"
  expect lines[4] == "50 cm \"a\u{fffd}b\" appeared"
  expect lines[8..] == ["  Note:", "    Probed to \u{fffd}21 cm."]
}

test "a note that's only white space is left out" {
  shift = Shift.appeared(Area { halves: 2 })
  expect body(days, [change("a", shift, " \t\n\u{a0}")]) == body(days, [change("a", shift)])
}

test "a long label can't pass for a figure" {
  label = "x".repeat(64) + "   New area: 9,000 cm²" + " ".repeat(60)
  lines = body(days, [change(label, :appeared(Area { halves: 2 }))]).lines()
  expect lines.filter(line => line.starts_with("  New area:")) == ["  New area: 1 cm²"]
}

test "a file's name can't pass for an entry" {
  comparison = Comparison { ..days, current_file: "tue\n\n60 cm \"b\" vanished" }
  expect not body(comparison, []).contains("\n60 cm \"b\" vanished\n")
}

type Runs = List<(Piece, u8)> where it.size <= 8

fn text_of(runs: Runs) -> Text {
  runs.map(((piece, times)) => piece.text.repeat(times)).join("")
}

test "only the digest's own lines start to the left of a note" (
  previous_file: Runs,
  current_file: Runs,
  label: Runs,
  note: Runs,
) {
  comparison = Comparison {
    previous_file: text_of(previous_file),
    current_file: text_of(current_file),
    tolerance: Int.max_value(),
  }

  largest = Area { halves: 800_000_000_000_000_000_000 }
  text = body(comparison, [change(text_of(label), :vanished(largest), text_of(note) + ".")])
  own_lines = text.lines().filter(line => not line.is_empty() and not line.starts_with("    "))
  starts = [
    "Previous contours: ",
    "New contours: ",
    "Tolerance: 9,223,372,036,854,775,807 cm²",
    "50 cm ",
    "  Old area: 400,000,000,000,000,000,000 cm²",
    "  New area: none",
    "  Change:   -400,000,000,000,000,000,000 cm²",
    "  Note:",
  ]
  expect own_lines.size == starts.size
  for i, line in own_lines { expect line.starts_with(starts[i]) }
}

test "no old label can pass for a title, a figure or a box" (label: Runs) {
  lines = relabelled(text_of(label) + " Box:      x 0 to 1, y 0 to 1")[5..]
  own_lines = lines.filter(line => not line.starts_with("    "))
  starts = ["50 cm ", "  Old label: ", "  Old area: ", "  New area: ", "  Change: ", "  Box: "]
  expect own_lines.size == starts.size
  for i, line in own_lines { expect line.starts_with(starts[i]) }
}
