import ./polygon
import ./shapes { outline, rectangle }

table Shape       | crosses: Bool | pairs: List<(Coordinate, Coordinate)> {
  notched         | false         | [(0, 0), (4, 0), (2, 2), (4, 4), (0, 4)]
  closed_twice    | false         | [(0, 0), (4, 0), (4, 0), (4, 4), (0, 0)]
  flat            | false         | [(0, 0), (1, 1), (2, 2)]
  spiked          | false         | [(0, 0), (4, 0), (9, 1), (4, 0), (4, 4)]
  spike_through   | false         | [(5, 3), (1, 1), (0, 0), (2, 1), (4, 3), (2, 1), (4, 2)]
  saddle          | false         | [(0, 0), (2, 2), (4, 0), (4, 4), (2, 2), (0, 4)]
  bow_tie         | true          | [(0, 0), (4, 4), (4, 0), (0, 4)]
  eight_at_vertex | true          | [(0, 0), (2, 2), (4, 4), (4, 0), (2, 2), (0, 4)]
  square_eight    | true          | [(0, 0), (2, 0), (2, 4), (4, 4), (4, 2), (0, 2)]
  two_laps        | true          | [(0, 0), (4, 0), (0, 4), (0, 0), (4, 0), (0, 4)]
  star            | true          | [(0, 6), (10, 6), (2, 0), (5, 10), (8, 0)]
}

test "crossing is told from touching, from any vertex and in either direction" {
  shape = each(Shape.all)
  vertices = outline(shape.pairs)
  for start in 0..vertices.size {
    turned = vertices[start..] + vertices[..start]
    expect crosses_itself(turned) == shape.crosses
    expect crosses_itself(turned.reversed()) == shape.crosses
    expect crosses_itself(turned.map(point => Point { x: point.y, y: point.x })) == shape.crosses
  }
}

test "the largest outlines don't overflow" {
  far = 10_000_000_000
  expect not crosses_itself(rectangle(far, far))
  expect crosses_itself(outline([(-far, -far), (far, far), (far, -far), (-far, far)]))
}

type Small = Int where 0 <= it <= 4

// Counts the windings around the middle of a grid square, from the vertical edges to its right.
fn winding_around(vertices: [Point], x: Int, y: Int) -> Int {
  var winding = 0
  for i, start in vertices {
    end = vertices[(i + 1) % vertices.size]
    if start.x > x and start.y <= y < end.y { winding += 1 }
    if start.x > x and end.y <= y < start.y { winding -= 1 }
  }

  winding
}

test "an outline is accepted just when it winds once around its ground, all one way" (
  corners: List<(Small, Small)>,
) {
  var vertices = List<Point>()
  for i, corner in corners {
    next = corners[(i + 1) % corners.size]
    vertices.append(outline([(corner.0, corner.1), (next.0, corner.1)]))
  }

  var inside = List<Int>()
  for x in 0..4 {
    for y in 0..4 { inside.push(winding_around(vertices, x, y)) }
  }

  inside.retain(winding => winding != 0)
  is_sound = inside.all(winding => winding == 1) or inside.all(winding => winding == -1)

  // This shear slants every edge, and keeps areas and crossings as they are.
  slanted = vertices.map(point => Point { x: 2 * point.x + point.y, y: point.x + point.y })
  for shape in [vertices, slanted] {
    expect crosses_itself(shape) == not is_sound
    if is_sound { expect polygon.area(shape).halves == 2 * inside.size }
  }
}

test "loops that cancel by chance are still a crossing" {
  twice: List<(Coordinate, Coordinate)> = [
    (0, 0),
    (2, 0),
    (2, 2),
    (0, 2),
    (0, 0),
    (2, 0),
    (2, 2),
    (0, 2),
  ]
  expect crosses_itself(outline(twice + [(0, 3), (2, 3), (2, 2), (0, 2)]))
}
