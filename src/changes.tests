import random
import ./polygon { Point }
import ./shapes { bow_tie, outline, patch, rectangle }

const ridge = Name { level: 50, label: "ridge" }

fn only(vertices: [Point], note: Str = "") -> Survey {
  Map.of_pairs([(ridge, Contour(vertices, note))])
}

test "a change of exactly the tolerance isn't listed, and half a square centimetre more is" {
  small = only(rectangle(10, 10))
  at_limit = only(rectangle(11, 10))
  past_limit = only(outline([(0, 0), (11, 0), (11, 10), (1, 10), (0, 11)]))
  expect compare_by_label(small, at_limit, 10).is_empty()
    and compare_by_label(at_limit, small, 10).is_empty()
  expect compare_by_label(small, past_limit, 10)[0].shift
    == :resized(Area { halves: 200 }, Area { halves: 221 })
  expect compare_by_label(past_limit, small, 10)[0].shift
    == :resized(Area { halves: 221 }, Area { halves: 200 })
}

test "a new note, starting vertex or direction isn't a change" (vertices: List<Point>) {
  redrawn = (vertices.last_items(1) + vertices.first_items(max(vertices.size - 1, 0))).reversed()
  expect compare_by_label(only(vertices, "dry"), only(redrawn, "wet"), 0).is_empty()
}

test "a contour with no area is listed when it appears or vanishes, whatever the tolerance" {
  flat = only(rectangle(5, 0))
  expect compare_by_label(Survey(), flat, Int.max_value())[0].shift == :appeared(Area { halves: 0 })
  expect compare_by_label(flat, Survey(), Int.max_value())[0].shift == :vanished(Area { halves: 0 })
}

test "a crossed outline is listed when it appears, vanishes or is redrawn, whatever the tolerance" {
  (crossed, sound, known) = (only(bow_tie(4, 4)), only(rectangle(4, 4)), Area { halves: 32 })
  (previous, current, shift): (Survey, Survey, Shift) = each(
    (Survey(), crossed, :appeared(none)),
    (crossed, Survey(), :vanished(none)),
    (crossed, sound, :incomparable(none, known)),
    (sound, crossed, :incomparable(known, none)),
    (crossed, only(bow_tie(4, 5)), :incomparable(none, none)),
  )
  expect compare_by_label(previous, current, Int.max_value())
    == [Change { name: ridge, shift, note: "" }]
}

test "a crossed outline isn't listed for a new note, start, direction or repeated vertex" {
  redrawn = outline([(4, 0), (4, 4), (4, 4), (0, 0), (0, 4), (4, 0)])
  expect compare_by_label(only(bow_tie(4, 4), "dry"), only(redrawn, "wet"), 0).is_empty()
}

// Both are in order. As text the levels would sort another way, and so would the labels as numbers,
// without regard to case, or in UTF-16.
const levels: List<survey.Level> = [0, 0.001, 0.002, 5, 12.5, 100]
const labels: List<Text> = ["", "0", "1", "10", "2", "B", "a", "a b", "z", "é", "ｚ", "🪨"]

test "contours are in order of their level's value, and then of their label's bytes" (seed: u64) {
  in_order = levels.flat_map(level => labels.map(label => Name { level, label }))
  var shuffled = copy in_order, rng = random.new(seed)
  rng.shuffle(edit shuffled)

  // The first 24 vanish, the next 24 grow, and the rest appear.
  previous = Map.of(shuffled[..48], name => (name, Contour(rectangle(1, 1))))
  current = Map.of(shuffled[24..], name => (name, Contour(rectangle(2, 1))))
  expect compare_by_label(previous, current, 0).map(change => change.name) == in_order
}

type Few = Int where 0 <= it <= 2
data Strip { level: Few, label: Few, length: u8, is_twisted: Bool }

fn Strip.vertices(self) -> List<Point> {
  if @is_twisted { bow_tie(Int(@length) + 1, 1) } else { rectangle(@length, 1) }
}

fn Strip.area(self) -> Area? {
  if @is_twisted { none } else { Area { halves: 2 * Int(@length) } }
}

fn strips_survey(strips: [Strip], note: Str) -> Survey {
  Map.of(
    strips,
    strip => (
      Name { level: survey.Centimetres.units(strip.level), label: "{strip.label}" },
      Contour(strip.vertices(), note),
    ),
  )
}

test "each change is listed once and in order, as in a simple model" (
  first_day: List<Strip>,
  second_day: List<Strip>,
  tolerance: u8,
) {
  var expected = List<Change>()
  for level in 0..3 {
    for label in 0..3 {
      name = Name { level: survey.Centimetres.units(level), label: "{label}" }
      was = first_day.last_where(strip => strip.level == level and strip.label == label)
      now = second_day.last_where(strip => strip.level == level and strip.label == label)
      (shift, note): (Shift, Text) = match (was, now) {
        (none, some(b)) => (:appeared(b.area()), "second")
        (some(a), none) => (:vanished(a.area()), "first")
        (some(a), some(b)) if a != b and (a.is_twisted or b.is_twisted) =>
          (:incomparable(a.area(), b.area()), "second")
        (some(a), some(b)) if (Int(a.length) - b.length).abs() > tolerance => (
          :resized(Area { halves: 2 * Int(a.length) }, Area { halves: 2 * Int(b.length) }),
          "second",
        )
        else => continue
      }

      expected.push(Change { name, shift, note })
    }
  }

  expect compare_by_label(
    strips_survey(first_day, "first"),
    strips_survey(second_day, "second"),
    tolerance,
  ) == expected
}

const spur = Name { level: 50, label: "spur" }

test "by place, a pair is held to the tolerance, and a new label is no reason to list it" {
  previous = only(rectangle(10, 10), "dry")
  current = Map.of_pairs([(spur, Contour(patch(-1, 10, 0, 10), "wet"))])
  expect compare_by_place(previous, current, 10).is_empty()
  expect compare_by_place(previous, current, 9) == [
    Change {
      name: spur,
      shift: :resized(Area { halves: 200 }, Area { halves: 220 }),
      note: "wet",
      old_label: "ridge",
      box: Bounds { left: -1, right: 10, bottom: 0, top: 10 },
    },
  ]
}

test "by place, a redrawn crossing is listed whatever the tolerance, with no old label if it's kept" {
  expect compare_by_place(only(rectangle(4, 4)), only(bow_tie(4, 4)), Int.max_value()) == [
    Change {
      name: ridge,
      shift: :incomparable(Area { halves: 32 }, none),
      note: "",
      box: Bounds { left: 0, right: 4, bottom: 0, top: 4 },
    },
  ]
}

test "by place, a flat outline that's redrawn vanishes and appears, each with its own box and note" {
  (flat, box) = (Area { halves: 0 }, Bounds { left: 0, right: 5, bottom: 0, top: 0 })
  expect compare_by_place(only(rectangle(5, 0), "dry"), only(rectangle(6, 0), "wet"), 100) == [
    Change { name: ridge, shift: :vanished(flat), note: "dry", box },
    Change { name: ridge, shift: :appeared(flat), note: "wet", box: Bounds { ..box, right: 6 } },
  ]
}

test "by place, the order is by level, then by label, and then the one that vanished" (seed: u64) {
  in_order = levels.flat_map(level => labels.map(label => Name { level, label }))
  var shuffled = copy in_order, rng = random.new(seed)
  var previous = Survey(), current = Survey()
  rng.shuffle(edit shuffled)
  for at, name in shuffled { previous[name] = Contour(patch(at, at + 1, 0, 1)) }
  rng.shuffle(edit shuffled)
  for at, name in shuffled { current[name] = Contour(patch(at, at + 1, 1, 2)) }

  listed = compare_by_place(previous, current, 0)
  expect listed.map(change => (change.name, change.shift is :vanished(_)))
    == in_order.flat_map(name => [(name, true), (name, false)])
}

// Each outline is labelled by its position, and the tolerance is 10 cm².
fn seen_by_place(previous: [List<Point>], current: [List<Point>]) -> List<Text> {
  listed = compare_by_place(numbered(previous, "old"), numbered(current, "new"), 10)
  listed.map(change => match change.shift {
    :appeared(_) => "{change.name.label} appeared"
    :vanished(_) => "{change.name.label} vanished"
    :resized(before, after) => "{change.name.label} changed by {(after.halves - before.halves) / 2}"
    :incomparable(_, _) => "{change.name.label} can't be compared"
  })
}

fn numbered(outlines: [List<Point>], prefix: Str) -> Survey {
  var day = Survey()
  for at, vertices in outlines {
    day[Name { level: 50, label: "{prefix} {at}" }] = Contour(vertices)
  }

  day
}

test "by place, a split or a merge looks as README.md says" {
  whole = [patch(0, 50, 0, 10)]
  uneven = [patch(0, 10, 0, 10), patch(20, 50, 0, 10)]
  even = [patch(0, 20, 0, 10), patch(30, 50, 0, 10)]
  expect seen_by_place(whole, uneven) == ["new 0 appeared", "new 1 changed by -200"]
  expect seen_by_place(whole, even) == ["new 0 appeared", "new 1 appeared", "old 0 vanished"]
  expect seen_by_place(uneven, whole) == ["new 0 changed by 200", "old 0 vanished"]
  expect seen_by_place(even, whole) == ["new 0 appeared", "old 0 vanished", "old 1 vanished"]
}

test "by place, a ring that appears in a vanished one's box is taken for it, and only there" {
  southwest = [outline([(0, 0), (10, 0), (0, 10)])]
  expect seen_by_place(southwest, [outline([(11, 11), (1, 11), (11, 1)])]).is_empty()
  expect seen_by_place(southwest, [patch(8, 9, 8, 9)]) == ["new 0 changed by -49"]
  expect seen_by_place(southwest, [bow_tie(1, 1)]) == ["new 0 can't be compared"]
  expect seen_by_place(southwest, [outline([(10, 0), (20, 0), (10, 10)])])
    == ["new 0 appeared", "old 0 vanished"]
}
