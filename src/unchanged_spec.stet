// What it means for an outline's vertices to be unchanged. The code in unchanged.stet is proved
// against this, so keep the two apart.
part of unchanged

pub spec fn is_unchanged(a: [Point], b: [Point]) -> Bool {
  is_same_cycle(corners(a), corners(b)) or is_same_cycle(corners(a).reversed(), corners(b))
}

pub spec fn is_standard(drawing: [Point], vertices: [Point]) -> Bool {
  opaque
  is_first_drawing(drawing, corners(vertices))
}

spec fn is_first_drawing(drawing: [Point], ring: [Point]) -> Bool {
  is_drawing(ring, drawing)
    and (every start in 0..ring.size { not rotated(ring, start) < drawing })
    and (every start in 0..ring.size { not rotated(ring.reversed(), start) < drawing })
}

spec fn is_drawing(a: [Point], b: [Point]) -> Bool {
  is_same_cycle(a, b) or is_same_cycle(a.reversed(), b)
}

spec fn corners(vertices: [Point]) -> List<Point> {
  path = vertices.deduped()
  if path.size > 1 and path[0] == path[path.size - 1] { path[..path.size - 1] } else { path }
}

spec fn is_same_cycle(a: [Point], b: [Point]) -> Bool {
  a == b or any start in 0..a.size { rotated(a, start) == b }
}

spec fn rotated(ring: [Point], start: Int) -> List<Point> {
  require 0 <= start < ring.size

  ring[start..] + ring[..start]
}

// However small the slip that was mended, an outline with a vertex in a new place isn't unchanged.
pub proof fn moved_vertex_is_a_change(a: [Point], b: [Point], vertex: Point) {
  require a.has(vertex) != b.has(vertex)
  claim not is_unchanged(a, b)

  prove corners(a).has(vertex) == a.has(vertex)
  prove corners(b).has(vertex) == b.has(vertex)
}
