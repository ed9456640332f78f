// Tells whether an outline's vertices are unchanged, however it was drawn.
//
// There are two ways to ask, and both are needed. `has_same_vertices` compares two outlines.
// `standard_drawing` gives a key, so that one outline can be looked up among thousands.
//
// Don't write the first as a comparison of two keys. It's far faster on an outline that laps
// itself, where finding the key compares every lap with the best so far. And the model in
// pairing.tests uses it to check the code that uses the keys, which only works while the two are
// separate.
import ./polygon { Point, along, along_joined, along_reversed, shoelace }

part unchanged_spec, unchanged_lemmas

// Returns true if two outlines have the same vertices in the same order, from any start and in
// either direction.
pub fn has_same_vertices(a: [Point], b: [Point]) -> Bool {
  claim result == is_unchanged(a, b)

  (first, second) = (without_repeats(a), without_repeats(b))
  is_rotation(first, second) or is_rotation(first.reversed(), second)
}

// A vertex that's repeated straight after itself, or the first repeated at the end, is kept once.
fn without_repeats(vertices: [Point]) -> List<Point> {
  claim result == corners(vertices)

  var kept = copy vertices
  kept.dedup()
  if kept.size > 1 and kept[0] == kept[kept.size - 1] { _ = kept.pop() }
  kept
}

// Every start is tried, since an outline may pass through the same vertex several times.
fn is_rotation(a: [Point], b: [Point]) -> Bool {
  claim result == is_same_cycle(a, b)

  if a.size != b.size { return false }

  for start in 0..a.size {
    rest = a.size - start
    if a[start..] == b[..rest] and a[..start] == b[rest..] { return true }
  }

  a.is_empty()
}

// Of all the ways to draw an outline without repeats, returns the one that sorts first. Outlines
// with the same vertices get the same answer, and no others do.
pub fn standard_drawing(vertices: [Point]) -> List<Point> {
  claim is_standard(result, vertices)

  ring = without_repeats(vertices)
  (forward, backward) = (first_rotation(ring), first_rotation(ring.reversed()))
  if backward < forward { backward } else { forward }
}

fn first_rotation(ring: [Point]) -> List<Point> {
  claim is_same_cycle(ring, result)
  claim every start in 0..ring.size { not rotated(ring, start) < result }

  twice = ring + ring
  prove every start in 0..ring.size { twice[start..start + ring.size] == rotated(ring, start) }
  var best = 0
  for start in 0..ring.size {
    invariant best == 0 or 0 <= best < ring.size
    invariant every earlier in 0..start { not rotated(ring, earlier) < rotated(ring, best) }

    if twice[start..start + ring.size] < twice[best..best + ring.size] { best = start }
  }

  twice[best..best + ring.size]
}
