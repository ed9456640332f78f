// Why two outlines have the same standard drawing just if their vertices are unchanged.
part of polygon

proof fn first_drawings_agree(a: [Point], b: [Point], first_a: [Point], first_b: [Point]) {
  require is_first_drawing(first_a, a), is_first_drawing(first_b, b)
  claim (first_a == first_b) == is_drawing(a, b)

  if first_a == first_b {
    drawing_goes_back(b, first_b)
    drawings_chain(a, first_a, b)
  }

  // Each is a drawing of the other's outline too, so neither can sort before the other.
  if is_drawing(a, b) {
    drawing_goes_back(a, b)
    drawings_chain(a, b, first_b)
    drawings_chain(b, a, first_a)
    none_sorts_earlier(a, first_a, first_b)
    none_sorts_earlier(b, first_b, first_a)
  }
}

proof fn none_sorts_earlier(ring: [Point], first: [Point], other: [Point]) {
  require is_first_drawing(first, ring), is_drawing(ring, other)
  claim not other < first

  if ring.size > 0 {
    prove rotated(ring, 0) == ring and rotated(ring.reversed(), 0) == ring.reversed()
  }
}

proof fn drawing_goes_back(a: [Point], b: [Point]) {
  require is_drawing(a, b)
  claim is_drawing(b, a)

  // If b runs the other way, turn both round, and then undo the rotation.
  if is_same_cycle(a, b) {
    cycle_goes_back(a, b)
  } else {
    cycle_reverses(a.reversed(), b)
    reversed_twice(a)
    cycle_goes_back(a, b.reversed())
  }
}

proof fn drawings_chain(a: [Point], b: [Point], c: [Point]) {
  require is_drawing(a, b), is_drawing(b, c)
  claim is_drawing(a, c)

  from = if is_same_cycle(a, b) { a } else { a.reversed() }

  // If c runs the other way from b, turn a and b round first. Two rotations then make one.
  if is_same_cycle(b, c) {
    cycles_chain(from, b, c)
  } else {
    cycle_reverses(from, b)
    reversed_twice(a)
    cycles_chain(from.reversed(), b.reversed(), c)
  }
}

proof fn cycle_goes_back(a: [Point], b: [Point]) {
  require is_same_cycle(a, b)
  claim is_same_cycle(b, a)

  prove every start in 1..a.size { rotated(rotated(a, start), a.size - start) == a }
}

proof fn cycle_reverses(a: [Point], b: [Point]) {
  require is_same_cycle(a, b)
  claim is_same_cycle(a.reversed(), b.reversed())

  prove every start in 1..a.size {
    rotated(a.reversed(), a.size - start) == rotated(a, start).reversed()
  }
}

proof fn cycles_chain(a: [Point], b: [Point], c: [Point]) {
  require is_same_cycle(a, b), is_same_cycle(b, c)
  claim is_same_cycle(a, c)

  prove every i in 0..a.size {
    every j in 0..a.size { is_same_cycle(a, rotated(rotated(a, i), j)) }
  } by {
    prove rotated(a, if i + j < a.size { i + j } else { i + j - a.size })
      == rotated(rotated(a, i), j)
  }
}
