import random
import ./polygon { Coordinate, Point }
import ./shapes { patch }
import ./survey { Contour }

fn named(label: Str) -> Name { Name { level: 50, label } }

// Each strip is 100 cm tall, and runs from one x to another.
fn strips(spans: [(Str, Coordinate, Coordinate)]) -> Survey {
  Map.of(spans, ((label, left, right)) => (named(label), Contour(patch(left, right, 0, 100))))
}

fn outcome(pairs: [(Str, Str)], vanished: [Str], appeared: [Str]) -> Pairing {
  Pairing {
    pairs: Map.of(pairs, ((was, now)) => (named(now), named(was))),
    vanished: vanished.map(named),
    appeared: appeared.map(named),
  }
}

test "a contour that's set aside isn't a candidate, and nor is its second copy" {
  previous = strips([("a", 0, 100), ("b", 0, 900)])
  current = strips([("c", 0, 100), ("d", 0, 100), ("e", 0, 101)])
  expect pair_by_place(previous, current) == outcome([("b", "e")], [], [])
  expect pair_by_place(current, previous) == outcome([("e", "b")], [], [])
}

test "a tie for nearest pairs nothing, even with a third candidate" {
  previous = strips([("a", 0, 500)])
  current = strips([("b", 0, 200), ("c", 300, 500), ("d", 0, 100)])
  expect pair_by_place(previous, current) == outcome([], ["a"], ["b", "c", "d"])
  expect pair_by_place(current, previous) == outcome([], ["b", "c", "d"], ["a"])
}

test "a tie for second place doesn't matter" {
  current = strips([("b", 0, 200), ("c", 300, 500), ("d", 0, 201)])
  expect pair_by_place(strips([("a", 0, 500)]), current) == outcome([("a", "d")], [], ["b", "c"])
}

test "there are no second choices" {
  previous = strips([("a", 0, 400), ("b", 100, 500)])
  current = strips([("c", 0, 410), ("d", 450, 1000)])
  expect pair_by_place(previous, current) == outcome([("a", "c")], ["b"], ["d"])
}

test "a nearer box that only touches is no rival" {
  current = strips([("b", 10, 20), ("c", 0, 900)])
  expect pair_by_place(strips([("a", 0, 10)]), current) == outcome([("a", "c")], [], ["b"])
}

// The grid is so small that ties, copies, touching boxes and flat ones are all common.
fn random_day(edit rng: random.Rng) -> Survey {
  var day = Survey()
  for label in 0..rng.below(9) {
    (left, bottom) = (rng.below(4) - 2, rng.below(2))
    var vertices = patch(left, left + rng.below(4), bottom, bottom + 1 + rng.below(2))
    if rng.below(4) == 0 { vertices.swap(0, 1) }
    if rng.below(2) == 0 { vertices.reverse() }
    vertices.rotate_left(rng.below(4))
    level = survey.Centimetres.units(rng.below(2))
    day[Name { level, label: "{label}" }] = Contour(vertices)
  }

  day
}

// A model of README.md's rules for matching by place. It uses nothing of bounds.stet, and no
// standard drawing.
data Ring { name: Name, sides: List<Int> }

fn model_rings(day: Survey, other_day: Survey) -> List<Ring> {
  day.filter_map((name, contour) => {
    is_set_aside = other_day.any(
      (other, twin) => other.level == name.level
        and unchanged.has_same_vertices(contour.vertices, twin.vertices)
    )
    if is_set_aside { return none }
    xs = contour.vertices.map(point => point.x).sorted()
    ys = contour.vertices.map(point => point.y).sorted()
    Ring { name, sides: [xs[0], xs[xs.size - 1], ys[0], ys[ys.size - 1]] }
  })
}

fn Ring.cells(self) -> List<(survey.Level, Int, Int)> {
  var cells = List<(survey.Level, Int, Int)>()
  for x in @sides[0]..@sides[1] {
    for y in @sides[2]..@sides[3] { cells.push((@name.level, x, y)) }
  }

  cells
}

fn Ring.prefers(self, chosen: Ring, others: [Ring]) -> Bool {
  candidates = others.filter(other => other.cells().any(cell => @cells().has(cell)))
  candidates.has(chosen)
    and candidates.all(other => other == chosen or @moved_to(chosen) < @moved_to(other))
}

fn Ring.moved_to(self, other: Ring) -> Int {
  List.filled_by(4, side => (@sides[side] - other.sides[side]).abs()).sum()
}

fn model(previous: Survey, current: Survey) -> Pairing {
  (was, now) = (model_rings(previous, current), model_rings(current, previous))
  var pairs = Map<Name, Name>()
  for a in was {
    for b in now {
      if a.prefers(b, now) and b.prefers(a, was) { pairs[b.name] = a.name }
    }
  }

  Pairing {
    pairs,
    vanished: was.map(ring => ring.name).filter(name => not pairs.values().has(name)),
    appeared: now.map(ring => ring.name).filter(name => not pairs.has(name)),
  }
}

test "crowded sites are paired as in a simple model" (seed: u64) {
  var rng = random.new(seed)
  for _ in 0..20 {
    (previous, current) = (random_day(edit rng), random_day(edit rng))
    expect pair_by_place(previous, current) == model(previous, current)
  }
}

// Shuffles the contours and numbers them afresh. Each one's note is the label that it had.
fn renumbered(day: Survey, edit rng: random.Rng) -> Survey {
  var names = day.keys(), fresh = Survey()
  rng.shuffle(edit names)
  for at, name in names {
    fresh[Name { ..name, label: "{at}" }] = Contour(day[name].vertices, name.label)
  }

  fresh
}

fn former(name: Name, day: Survey) -> Name { Name { ..name, label: day[name].note } }

test "relabelling and reordering change nothing but the names" (seed: u64) {
  var rng = random.new(seed)
  for _ in 0..20 {
    (previous, current) = (random_day(edit rng), random_day(edit rng))
    (was, now) = (renumbered(previous, edit rng), renumbered(current, edit rng))
    (first, second) = (pair_by_place(previous, current), pair_by_place(was, now))
    expect Map.of_pairs(second.pairs.map((b, a) => (former(b, now), former(a, was)))) == first.pairs
    expect Set.of(second.vanished.map(name => former(name, was))) == Set.of(first.vanished)
    expect Set.of(second.appeared.map(name => former(name, now))) == Set.of(first.appeared)
    expect pair_by_place(previous, was) == outcome([], [], [])
  }
}
