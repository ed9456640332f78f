// Why outlines with unchanged vertices have the same area, and why two outlines have the same
// standard drawing just if their vertices are unchanged.
part of unchanged

// This is why the comparison needn't look at the vertices of an outline that has an area.
pub proof fn keeps_area(a: [Point], b: [Point]) {
  claim if is_unchanged(a, b) { shoelace(a).abs() == shoelace(b).abs() }

  repeats_are_ignored(a)

  // Both outlines are reduced to their corners, and then those are compared.
  repeats_are_ignored(b)
  along_reversed(corners(a))
  cycle_keeps_shoelace(corners(a), corners(b))
  cycle_keeps_shoelace(corners(a).reversed(), corners(b))
}

proof fn cycle_keeps_shoelace(a: [Point], b: [Point]) {
  claim if is_same_cycle(a, b) { shoelace(a) == shoelace(b) }

  prove every start in 1..a.size { shoelace(rotated(a, start)) == shoelace(a) } by {
    along_joined(a[..start], a[start..])
    along_joined(a[start..], a[..start])
  }
}

proof fn repeats_are_ignored(vertices: [Point]) {
  claim shoelace(corners(vertices)) == shoelace(vertices)

  along_deduped(vertices)
}

proof fn along_deduped(path: [Point]) {
  claim along(path.deduped()) == along(path)
  claim path.deduped().first() == path.first() and path.deduped().last() == path.last()

  if path.size > 0 { along_deduped(path[..path.size - 1]) }
}

pub proof fn standard_drawings_agree(
  a: [Point],
  b: [Point],
  standard_a: [Point],
  standard_b: [Point],
) {
  require is_standard(standard_a, a), is_standard(standard_b, b)
  claim (standard_a == standard_b) == is_unchanged(a, b)

  first_drawings_agree(corners(a), corners(b), standard_a, standard_b)
}

proof fn first_drawings_agree(a: [Point], b: [Point], first_a: [Point], first_b: [Point]) {
  require is_first_drawing(first_a, a), is_first_drawing(first_b, b)
  claim (first_a == first_b) == is_drawing(a, b)

  if first_a == first_b {
    drawing_goes_back(b, first_b)
    drawings_chain(a, first_a, b)
  }

  // Each is a drawing of the other's outline too, so neither can sort before the other.
  if is_drawing(a, b) {
    drawing_goes_back(a, b)
    drawings_chain(a, b, first_b)
    drawings_chain(b, a, first_a)
    none_sorts_earlier(a, first_a, first_b)
    none_sorts_earlier(b, first_b, first_a)
  }
}

proof fn none_sorts_earlier(ring: [Point], first: [Point], other: [Point]) {
  require is_first_drawing(first, ring), is_drawing(ring, other)
  claim not other < first

  if ring.size > 0 {
    prove rotated(ring, 0) == ring and rotated(ring.reversed(), 0) == ring.reversed()
  }
}

proof fn drawing_goes_back(a: [Point], b: [Point]) {
  require is_drawing(a, b)
  claim is_drawing(b, a)

  // If b runs the other way, turn both round, and then undo the rotation.
  if is_same_cycle(a, b) {
    cycle_goes_back(a, b)
  } else {
    cycle_reverses(a.reversed(), b)
    reversed_twice(a)
    cycle_goes_back(a, b.reversed())
  }
}

proof fn drawings_chain(a: [Point], b: [Point], c: [Point]) {
  require is_drawing(a, b), is_drawing(b, c)
  claim is_drawing(a, c)

  from = if is_same_cycle(a, b) { a } else { a.reversed() }

  // If c runs the other way from b, turn a and b round first. Two rotations then make one.
  if is_same_cycle(b, c) {
    cycles_chain(from, b, c)
  } else {
    cycle_reverses(from, b)
    reversed_twice(a)
    cycles_chain(from.reversed(), b.reversed(), c)
  }
}

proof fn cycle_goes_back(a: [Point], b: [Point]) {
  require is_same_cycle(a, b)
  claim is_same_cycle(b, a)

  prove every start in 1..a.size { rotated(rotated(a, start), a.size - start) == a }
}

proof fn cycle_reverses(a: [Point], b: [Point]) {
  require is_same_cycle(a, b)
  claim is_same_cycle(a.reversed(), b.reversed())

  prove every start in 1..a.size {
    rotated(a.reversed(), a.size - start) == rotated(a, start).reversed()
  }
}

proof fn cycles_chain(a: [Point], b: [Point], c: [Point]) {
  require is_same_cycle(a, b), is_same_cycle(b, c)
  claim is_same_cycle(a, c)

  prove every i in 0..a.size {
    every j in 0..a.size { is_same_cycle(a, rotated(rotated(a, i), j)) }
  } by {
    prove rotated(a, if i + j < a.size { i + j } else { i + j - a.size })
      == rotated(rotated(a, i), j)
  }
}
