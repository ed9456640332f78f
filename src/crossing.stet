// Finds outlines that cross themselves, for which the shoelace formula isn't the enclosed area.
//
// The formula counts each patch of ground once for every time that the outline winds around it, so
// it's right when every patch is wound at most once, and all in the same direction. An outline that
// only touches itself, as a contour does at a saddle, meets that condition. So does a pinwheel,
// whose blades meet where three edges pass through one point.
import ./polygon { Coordinate, Point }

// An edge that isn't vertical. `direction` counts 1 each time that the outline runs from left to
// right along it, and -1 for the other way.
type Edge { left: Point, right: Point, direction: Int } where left.x < right.x

// Cuts the plane into vertical strips at the vertices. No edge ends inside a strip, so the edges
// there can be stacked from bottom to top, and the windings counted between them.
pub fn crosses_itself(vertices: [Point]) -> Bool {
  var cuts = vertices.map(vertex => vertex.x).sorted()
  cuts.dedup()

  var waiting = edges(vertices).sorted_by(edge => -edge.left.x)
  var stack = List<Edge>(), windings = Set<Int>()
  for i in 1..cuts.size {
    (from, to) = (cuts[i - 1], cuts[i])
    stack.retain(edge => edge.right.x > from)
    while waiting.last() is some(edge) and edge.left.x == from {
      stack.push(edge)
      _ = waiting.pop()
    }

    stack.sort_with((a, b) => (gap(a, b, from), gap(a, b, to)) > (0, 0))
    boundaries = merge_overlaps(stack, from, to)
    var winding = 0, has_swap = false
    for above in 1..boundaries.size {
      (lower, upper) = (boundaries[above - 1], boundaries[above])
      if gap(lower, upper, to) < 0 { has_swap = true }
      winding += lower.direction
      _ = windings.add(winding)
    }

    if has_swap and has_even_meeting(boundaries, from, to) { return true }
  }

  windings.any(winding => winding.abs() > 1) or (windings.has(1) and windings.has(-1))
}

// The windings are only counted at a strip's left side, so this checks that they last to its right.
// Sound boundaries run in alternate directions, and those that pass through one point leave it in
// the opposite order. So they still alternate if there's an odd number of them, and not otherwise.
fn has_even_meeting(boundaries: [Edge], from: Coordinate, to: Coordinate) -> Bool {
  var leaving = copy boundaries
  leaving.sort_with((a, b) => gap(a, b, to) > 0)
  for i, edge in boundaries {
    // Of two edges that swap, at least one changes its place, so no meeting is missed.
    if leaving[i] == edge { continue }

    var others = Map<Ratio, Int>()
    for other in boundaries {
      if meeting(edge, other, from, to) is some(place) { others.increment(place) }
    }

    if others.any((_, count) => count % 2 == 1) { return true }
  }

  false
}

// It's in lowest terms, so that equal ratios have equal fields.
data Ratio { first: i128, second: i128 }

// If two edges swap places inside a strip, returns the ratio in which that point divides its width.
fn meeting(a: Edge, b: Edge, from: Coordinate, to: Coordinate) -> Ratio? {
  if gap(a, b, from) * gap(a, b, to) >= 0 { return none }

  (first, second) = (scaled_gap(a, b, from).abs(), scaled_gap(a, b, to).abs())
  var divisor = first, rest = second
  while rest != 0 { (divisor, rest) = (rest, divisor % rest) }
  Ratio { first: first / divisor, second: second / divisor }
}

// Joins a strip's sorted edges that lie on one line, by adding their directions. The two sides of a
// spike cancel, since they enclose nothing.
fn merge_overlaps(stack: [Edge], from: Coordinate, to: Coordinate) -> List<Edge> {
  var merged = List<Edge>()
  for edge in stack {
    if merged.last() is some(last) and gap(last, edge, from) == 0 and gap(last, edge, to) == 0 {
      merged[merged.size - 1].direction += edge.direction
    } else {
      merged.push(edge)
    }
  }

  merged.filter(edge => edge.direction != 0)
}

fn edges(vertices: [Point]) -> List<Edge> {
  var found = List<Edge>()
  for i, start in vertices {
    end = vertices[(i + 1) % vertices.size]
    if start.x < end.x { found.push(Edge { left: start, right: end, direction: 1 }) }
    if start.x > end.x { found.push(Edge { left: end, right: start, direction: -1 }) }
  }

  found
}

// Returns 1 if `upper` is above `lower` at x, 0 if they meet there, and -1 if it's below.
fn gap(lower: Edge, upper: Edge, x: Coordinate) -> Int { Int(scaled_gap(lower, upper, x).sign()) }

// Returns how far `upper` is above `lower` at x, multiplied by both of their widths.
fn scaled_gap(lower: Edge, upper: Edge, x: Coordinate) -> i128 {
  upper.scaled_height(x) * lower.width() - lower.scaled_height(x) * upper.width()
}

fn Edge.width(self) -> Int { @right.x - @left.x }

// Returns the edge's height at x, multiplied by its width so that it's a whole number.
fn Edge.scaled_height(self, x: Coordinate) -> i128 {
  i128(@left.y) * (@right.x - x) + i128(@right.y) * (x - @left.x)
}
