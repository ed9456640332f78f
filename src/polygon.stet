// Closed polygons with vertices in whole centimetres, and the exact areas that they enclose.

// 100,000 km either way holds any map grid on Earth, and keeps the arithmetic within an i128.
pub const max_coordinate = 10_000_000_000

pub type Coordinate = Int where -max_coordinate <= it <= max_coordinate

pub data Point { x: Coordinate, y: Coordinate }

Point is Ordered

// A polygon with whole vertices encloses a whole number of half square centimetres, so counting
// halves keeps every area exact.
pub data Area { halves: i128 } where halves >= 0

// The last vertex is joined to the first. The answer is only the enclosed area if the outline
// doesn't cross itself.
pub fn area(vertices: [Point]) -> Area {
  claim result.halves == shoelace(vertices).abs()

  first = vertices.first() else return Area { halves: 0 }
  var halves: i128 = 0
  for i in 1..vertices.size {
    invariant halves == along(vertices[..i]) + cross(vertices[i - 1], first)

    halves += signed_triangle(first, vertices[i - 1], vertices[i])
  }

  Area { halves: halves.abs() }
}

// Returns a triangle's area in halves, which is negative if its corners run clockwise.
fn signed_triangle(a: Point, b: Point, c: Point) -> i128 {
  claim result == cross(a, b) + cross(b, c) + cross(c, a)

  i128(b.x - a.x) * (c.y - a.y) - i128(b.y - a.y) * (c.x - a.x)
}

spec fn cross(a: Point, b: Point) -> Int { a.x * b.y - b.x * a.y }

// The shoelace terms of the edges from each vertex to the next, without the closing edge.
pub spec fn along(path: [Point]) -> Int {
  if path.size < 2 { return 0 }
  along(path[..path.size - 1]) + cross(path[path.size - 2], path[path.size - 1])
}

// The shoelace formula, which gives twice a polygon's signed area.
pub spec fn shoelace(ring: [Point]) -> Int {
  if ring.size == 0 { 0 } else { along(ring) + cross(ring[ring.size - 1], ring[0]) }
}

pub proof fn start_is_ignored(vertices: [Point], start: Int) {
  require 0 <= start < vertices.size
  claim area(vertices[start..] + vertices[..start]) == area(vertices)

  if start > 0 {
    // Either way round, the ring is the same two paths and the two edges that join them.
    along_joined(vertices[..start], vertices[start..])
    along_joined(vertices[start..], vertices[..start])  // The rotated ring.
  }
}

pub proof fn direction_is_ignored(vertices: [Point]) {
  claim area(vertices.reversed()) == area(vertices)

  along_reversed(vertices)
}

pub proof fn along_joined(front: [Point], back: [Point]) {
  require front.size > 0, back.size > 0
  claim along(front + back) == along(front) + cross(front[front.size - 1], back[0]) + along(back)

  if back.size > 1 { along_joined(front, back[..back.size - 1]) }
}

pub proof fn along_reversed(path: [Point]) {
  claim along(path.reversed()) == -along(path)

  if path.size > 1 {
    front = path[..path.size - 1]
    along_reversed(front)
    along_joined([path[path.size - 1]], front.reversed())
  }
}
