import ./polygon
import ./shapes { outline, rectangle }

table Shape       | crosses: Bool | pairs: List<(Coordinate, Coordinate)> {
  notched         | false         | [(0, 0), (4, 0), (2, 2), (4, 4), (0, 4)]
  closed_twice    | false         | [(0, 0), (4, 0), (4, 0), (4, 4), (0, 0)]
  flat            | false         | [(0, 0), (1, 1), (2, 2)]
  spiked          | false         | [(0, 0), (4, 0), (9, 1), (4, 0), (4, 4)]
  spike_through   | false         | [(5, 3), (1, 1), (0, 0), (2, 1), (4, 3), (2, 1), (4, 2)]
  saddle          | false         | [(0, 0), (2, 2), (4, 0), (4, 4), (2, 2), (0, 4)]
  bow_tie         | true          | [(0, 0), (4, 4), (4, 0), (0, 4)]
  eight_at_vertex | true          | [(0, 0), (2, 2), (4, 4), (4, 0), (2, 2), (0, 4)]
  square_eight    | true          | [(0, 0), (2, 0), (2, 4), (4, 4), (4, 2), (0, 2)]
  two_laps        | true          | [(0, 0), (4, 0), (0, 4), (0, 0), (4, 0), (0, 4)]
  star            | true          | [(0, 6), (10, 6), (2, 0), (5, 10), (8, 0)]
  pinwheel        | false         | [(6, 2), (2, 2), (4, 0), (6, 0), (0, 2), (0, 0)]
  pinwheel_cut    | false         | [(6, 2), (3, 2), (2, 2), (4, 0), (6, 0), (0, 2), (0, 0)]
  loose_pinwheel  | true          | [(6, 2), (2, 2), (5, 0), (6, 0), (0, 2), (0, 0)]
  four_blades     | true          | [(0, 0), (4, 6), (4, 4), (0, 2), (0, 4), (4, 2), (4, 0), (0, 6)]
}

test "crossing is told from touching, from any vertex and in either direction" {
  shape = each(Shape.all)
  vertices = outline(shape.pairs)
  for start in 0..vertices.size {
    turned = vertices[start..] + vertices[..start]
    expect crosses_itself(turned) == shape.crosses
    expect crosses_itself(turned.reversed()) == shape.crosses
    expect crosses_itself(turned.map(point => Point { x: point.y, y: point.x })) == shape.crosses
  }
}

test "the largest outlines don't overflow" {
  far = 10_000_000_000
  expect not crosses_itself(rectangle(far, far))
  expect crosses_itself(outline([(-far, -far), (far, far), (far, -far), (-far, far)]))
}

type Small = Int where 0 <= it <= 4

// Counts the windings around the middle of a grid square, from the vertical edges to its right.
fn winding_around(vertices: [Point], x: Int, y: Int) -> Int {
  var winding = 0
  for i, start in vertices {
    end = vertices[(i + 1) % vertices.size]
    if start.x > x and start.y <= y < end.y { winding += 1 }
    if start.x > x and end.y <= y < start.y { winding -= 1 }
  }

  winding
}

test "an outline crosses itself unless it winds once around its ground, all one way" (
  corners: List<(Small, Small)>,
) {
  var vertices = List<Point>()
  for i, corner in corners {
    next = corners[(i + 1) % corners.size]
    vertices.append(outline([(corner.0, corner.1), (next.0, corner.1)]))
  }

  var inside = List<Int>()
  for x in 0..4 {
    for y in 0..4 { inside.push(winding_around(vertices, x, y)) }
  }

  inside.retain(winding => winding != 0)
  is_sound = inside.all(winding => winding == 1) or inside.all(winding => winding == -1)

  // This shear slants every edge, and keeps areas and crossings as they are.
  slanted = vertices.map(point => Point { x: 2 * point.x + point.y, y: point.x + point.y })
  for shape in [vertices, slanted] {
    expect crosses_itself(shape) == not is_sound
    if is_sound { expect polygon.area(shape).halves == 2 * inside.size }
  }
}

test "loops that cancel by chance are still a crossing" {
  twice: List<(Coordinate, Coordinate)> = [
    (0, 0),
    (2, 0),
    (2, 2),
    (0, 2),
    (0, 0),
    (2, 0),
    (2, 2),
    (0, 2),
  ]
  expect crosses_itself(outline(twice + [(0, 3), (2, 3), (2, 2), (0, 2)]))
}

// Counts the windings around any point, from the edges that pass to its right.
fn winding_at(vertices: [(Int, Int)], x: Int, y: Int) -> Int {
  var winding = 0
  for i, (x0, y0) in vertices {
    (x1, y1) = vertices[(i + 1) % vertices.size]
    leftward = (x1 - x0) * (y - y0) - (y1 - y0) * (x - x0)
    if y0 <= y < y1 and leftward > 0 { winding += 1 }
    if y1 <= y < y0 and leftward < 0 { winding -= 1 }
  }

  winding
}

// A model for small outlines of any slopes. Every patch of ground has a corner where two edges'
// lines meet, so this counts the windings just inside the four angles of each such meeting. It
// enlarges the outline first, so that those places are whole points and no other line is near.
fn is_wound_once(vertices: [Point]) -> Bool {
  var windings = Set.of([0])
  for i, a in vertices {
    for j, b in vertices[..i] {
      (after_a, after_b) = (vertices[(i + 1) % vertices.size], vertices[j + 1])
      (ax, ay, bx, by) = (after_a.x - a.x, after_a.y - a.y, after_b.x - b.x, after_b.y - b.y)
      turn = ax * by - ay * bx
      if turn == 0 { continue }

      zoom = 10_000 * turn
      along = 10_000 * ((b.x - a.x) * by - (b.y - a.y) * bx)
      enlarged = vertices.map(point => (point.x * zoom, point.y * zoom))
      for (with_a, with_b) in [(1, 1), (1, -1), (-1, 1), (-1, -1)] {
        x = a.x * zoom + (along + with_a) * ax + with_b * bx
        y = a.y * zoom + (along + with_a) * ay + with_b * by
        _ = windings.add(winding_at(enlarged, x, y))
      }
    }
  }

  windings.size <= 2 and windings.all(winding => winding.abs() <= 1)
}

// Draws the same outline in other ways, which put the strips' borders in other places.
fn redrawings(vertices: [Point]) -> List<List<Point>> {
  var with_midpoints = List<Point>()
  for i, start in vertices {
    end = vertices[(i + 1) % vertices.size]
    with_midpoints.append(outline([(2 * start.x, 2 * start.y), (start.x + end.x, start.y + end.y)]))
  }

  [
    copy vertices,
    with_midpoints,
    vertices.reversed(),
    vertices.map(point => Point { x: point.y, y: point.x }),
    vertices.map(point => Point {
      x: 899_999_999 * point.x + 7 * point.y,
      y: 13 * point.x - 899_999_993 * point.y,
    }),
  ]
}

test "the model tells crossing from touching" {
  shape = each(Shape.all)
  expect is_wound_once(outline(shape.pairs)) == not shape.crosses
}

type Corners = List<(Small, Small)> where it.size <= 9

test "an outline of any slopes gets the model's answer, however it's drawn" (corners: Corners) {
  vertices = corners.map(((x, y)) => Point { x, y })
  is_sound = is_wound_once(vertices)
  for drawing in redrawings(vertices) { expect crosses_itself(drawing) == not is_sound }
}

// Generated edges seldom share a point, so these outlines zigzag across one strip at every choice
// of heights.
test "every outline that runs to and fro between two upright lines gets the model's answer" {
  first = each(0..3)
  var sound_count = 0
  for choice in 0..3.pow(7) {
    heights = [first] + List.filled_by(7, i => choice / 3.pow(i) % 3)
    vertices = List.filled_by(8, i => Point { x: [0, 3, 3, 0][i % 4], y: heights[i] })
    is_sound = is_wound_once(vertices)
    expect crosses_itself(vertices) == not is_sound
    if is_sound { sound_count += 1 }
  }

  expect sound_count > 0
}

test "edges that miss a shared point by a hair cross, even in the largest outline" {
  (far, miss) = (10_000_000_000, each(-1, 0, 1))
  blades = [(far, far), (miss - 1, far), (1, -far), (far, -far), (-far, far), (-far, -far)]
  expect crosses_itself(blades.map(((x, y)) => Point { x, y })) == (miss != 0)
}

test "five edges can pass through one point" {
  blades = outline([(0, 0), (4, 4), (4, 3), (0, 1), (0, 2), (4, 2), (4, 1), (0, 3), (0, 4), (4, 0)])
  vertices = blades + outline([(4, 5), (0, 5)])
  for drawing in redrawings(vertices) { expect not crosses_itself(drawing) }
  expect polygon.area(vertices).halves == 2 * 12
}

test "a pinwheel doesn't hide a crossing beside it in the same strip" {
  // The pinwheel's edges meet at (3, 1), and the two that are added above it cross at (3, 4).
  pinwheel = outline([(0, 2), (0, 0), (6, 2), (2, 2), (4, 0), (6, 0), (0, 2)])
  expect not crosses_itself(pinwheel + outline([(0, 3), (6, 3), (6, 5), (0, 5)]))
  expect crosses_itself(pinwheel + outline([(0, 3), (6, 5), (6, 3), (0, 5)]))
}

test "a pinwheel doesn't hide a crossing in the last strip, where no later count would show it" {
  pinwheel = outline([(0, 0), (6, 2), (6, 1), (0, 1), (0, 2), (6, 0), (6, 3), (0, 3)])
  expect not crosses_itself(pinwheel + outline([(0, 4), (6, 4), (6, 6), (0, 6)]))
  expect crosses_itself(pinwheel + outline([(0, 4), (6, 6), (6, 4), (0, 6)]))
}
