// Closed polygons with vertices in whole centimetres, and the exact areas that they enclose.

part drawing_lemmas

// 100,000 km either way holds any map grid on Earth, and keeps the arithmetic within an i128.
pub type Coordinate = Int where -10_000_000_000 <= it <= 10_000_000_000

pub data Point { x: Coordinate, y: Coordinate }

Point is Ordered

// A polygon with whole vertices encloses a whole number of half square centimetres, so counting
// halves keeps every area exact.
pub data Area { halves: i128 } where halves >= 0

// The last vertex is joined to the first. The answer is only the enclosed area if the outline
// doesn't cross itself.
pub fn area(vertices: [Point]) -> Area {
  claim result.halves == shoelace(vertices).abs()

  first = vertices.first() else return Area { halves: 0 }
  var halves: i128 = 0
  for i in 1..vertices.size {
    invariant halves == along(vertices[..i]) + cross(vertices[i - 1], first)

    halves += signed_triangle(first, vertices[i - 1], vertices[i])
  }

  Area { halves: halves.abs() }
}

// Returns a triangle's area in halves, which is negative if its corners run clockwise.
fn signed_triangle(a: Point, b: Point, c: Point) -> i128 {
  claim result == cross(a, b) + cross(b, c) + cross(c, a)

  i128(b.x - a.x) * (c.y - a.y) - i128(b.y - a.y) * (c.x - a.x)
}

// Returns true if two outlines have the same vertices in the same order, from any start and in
// either direction.
pub fn has_same_vertices(a: [Point], b: [Point]) -> Bool {
  claim result == is_unchanged(a, b)

  (first, second) = (without_repeats(a), without_repeats(b))
  is_rotation(first, second) or is_rotation(first.reversed(), second)
}

// A vertex that's repeated straight after itself, or the first repeated at the end, is kept once.
fn without_repeats(vertices: [Point]) -> List<Point> {
  claim result == corners(vertices)

  var kept = copy vertices
  kept.dedup()
  if kept.size > 1 and kept[0] == kept[kept.size - 1] { _ = kept.pop() }
  kept
}

// Every start is tried, since an outline may pass through the same vertex several times.
fn is_rotation(a: [Point], b: [Point]) -> Bool {
  claim result == is_same_cycle(a, b)

  if a.size != b.size { return false }

  for start in 0..a.size {
    rest = a.size - start
    if a[start..] == b[..rest] and a[..start] == b[rest..] { return true }
  }

  a.is_empty()
}

// Of all the ways to draw an outline without repeats, returns the one that sorts first. Outlines
// with the same vertices get the same answer, so one can be looked up among thousands.
pub fn standard_drawing(vertices: [Point]) -> List<Point> {
  claim is_standard(result, vertices)

  ring = without_repeats(vertices)
  (forward, backward) = (first_rotation(ring), first_rotation(ring.reversed()))
  if backward < forward { backward } else { forward }
}

fn first_rotation(ring: [Point]) -> List<Point> {
  claim is_same_cycle(ring, result)
  claim every start in 0..ring.size { not rotated(ring, start) < result }

  twice = ring + ring
  prove every start in 0..ring.size { twice[start..start + ring.size] == rotated(ring, start) }
  var best = 0
  for start in 0..ring.size {
    invariant best == 0 or 0 <= best < ring.size
    invariant every earlier in 0..start { not rotated(ring, earlier) < rotated(ring, best) }

    if twice[start..start + ring.size] < twice[best..best + ring.size] { best = start }
  }

  twice[best..best + ring.size]
}

// What it means for an outline's vertices to be unchanged.
pub spec fn is_unchanged(a: [Point], b: [Point]) -> Bool {
  is_same_cycle(corners(a), corners(b)) or is_same_cycle(corners(a).reversed(), corners(b))
}

pub spec fn is_standard(drawing: [Point], vertices: [Point]) -> Bool {
  opaque
  is_first_drawing(drawing, corners(vertices))
}

spec fn is_first_drawing(drawing: [Point], ring: [Point]) -> Bool {
  is_drawing(ring, drawing)
    and (every start in 0..ring.size { not rotated(ring, start) < drawing })
    and (every start in 0..ring.size { not rotated(ring.reversed(), start) < drawing })
}

spec fn is_drawing(a: [Point], b: [Point]) -> Bool {
  is_same_cycle(a, b) or is_same_cycle(a.reversed(), b)
}

spec fn corners(vertices: [Point]) -> List<Point> {
  path = vertices.deduped()
  if path.size > 1 and path[0] == path[path.size - 1] { path[..path.size - 1] } else { path }
}

spec fn is_same_cycle(a: [Point], b: [Point]) -> Bool {
  a == b or any start in 0..a.size { rotated(a, start) == b }
}

spec fn rotated(ring: [Point], start: Int) -> List<Point> {
  require 0 <= start < ring.size

  ring[start..] + ring[..start]
}

spec fn cross(a: Point, b: Point) -> Int { a.x * b.y - b.x * a.y }

// The shoelace terms of the edges from each vertex to the next, without the closing edge.
spec fn along(path: [Point]) -> Int {
  if path.size < 2 { return 0 }
  along(path[..path.size - 1]) + cross(path[path.size - 2], path[path.size - 1])
}

// The shoelace formula, which gives twice a polygon's signed area.
pub spec fn shoelace(ring: [Point]) -> Int {
  if ring.size == 0 { 0 } else { along(ring) + cross(ring[ring.size - 1], ring[0]) }
}

pub proof fn start_is_ignored(vertices: [Point], start: Int) {
  require 0 <= start < vertices.size
  claim area(vertices[start..] + vertices[..start]) == area(vertices)

  if start > 0 {
    // Either way round, the ring is the same two paths and the two edges that join them.
    along_joined(vertices[..start], vertices[start..])
    along_joined(vertices[start..], vertices[..start])  // The rotated ring.
  }
}

pub proof fn direction_is_ignored(vertices: [Point]) {
  claim area(vertices.reversed()) == area(vertices)

  along_reversed(vertices)
}

// This is why the comparison needn't look at the vertices of an outline that has an area.
pub proof fn unchanged_keeps_area(a: [Point], b: [Point]) {
  claim if is_unchanged(a, b) { shoelace(a).abs() == shoelace(b).abs() }

  repeats_are_ignored(a)

  // Both outlines are reduced to their corners, and then those are compared.
  repeats_are_ignored(b)
  along_reversed(corners(a))
  cycle_keeps_shoelace(corners(a), corners(b))
  cycle_keeps_shoelace(corners(a).reversed(), corners(b))
}

// However small the slip that was mended, an outline with a vertex in a new place isn't unchanged.
pub proof fn moved_vertex_is_a_change(a: [Point], b: [Point], vertex: Point) {
  require a.has(vertex) != b.has(vertex)
  claim not is_unchanged(a, b)

  prove corners(a).has(vertex) == a.has(vertex)
  prove corners(b).has(vertex) == b.has(vertex)
}

pub proof fn standard_drawings_agree(
  a: [Point],
  b: [Point],
  standard_a: [Point],
  standard_b: [Point],
) {
  require is_standard(standard_a, a), is_standard(standard_b, b)
  claim (standard_a == standard_b) == is_unchanged(a, b)

  first_drawings_agree(corners(a), corners(b), standard_a, standard_b)
}

proof fn cycle_keeps_shoelace(a: [Point], b: [Point]) {
  claim if is_same_cycle(a, b) { shoelace(a) == shoelace(b) }

  prove every start in 1..a.size { shoelace(rotated(a, start)) == shoelace(a) } by {
    along_joined(a[..start], a[start..])
    along_joined(a[start..], a[..start])
  }
}

proof fn repeats_are_ignored(vertices: [Point]) {
  claim shoelace(corners(vertices)) == shoelace(vertices)

  along_deduped(vertices)
}

proof fn along_deduped(path: [Point]) {
  claim along(path.deduped()) == along(path)
  claim path.deduped().first() == path.first() and path.deduped().last() == path.last()

  if path.size > 0 { along_deduped(path[..path.size - 1]) }
}

proof fn along_joined(front: [Point], back: [Point]) {
  require front.size > 0, back.size > 0
  claim along(front + back) == along(front) + cross(front[front.size - 1], back[0]) + along(back)

  if back.size > 1 { along_joined(front, back[..back.size - 1]) }
}

proof fn along_reversed(path: [Point]) {
  claim along(path.reversed()) == -along(path)

  if path.size > 1 {
    front = path[..path.size - 1]
    along_reversed(front)
    along_joined([path[path.size - 1]], front.reversed())
  }
}
