import ./shapes { bow_tie, outline }

const basin = Bounds { left: 0, right: 300, bottom: 0, top: 200 }

test "a box reaches each side's furthest vertex, even if the outline crosses itself" {
  expect around(outline([(10, 7), (360, -5), (40, 200)]))
    == Bounds { left: 10, right: 360, bottom: -5, top: 200 }
  expect around(bow_tie(300, 200)) == basin
}

test "the distance adds up how far each side moved" {
  moved = Bounds { left: 10, right: 360, bottom: -5, top: 200 }
  expect basin.distance(moved) == 75 and moved.distance(basin) == 75
}

test "the distance is exact across the whole grid" {
  far = 10_000_000_000
  corner = around(outline([(far, far)]))
  expect corner.distance(around(outline([(-far, -far)]))) == 80_000_000_000
}

test "boxes that only touch, and a flat box inside another, share no area" {
  other = each(
    Bounds { ..basin, left: 300, right: 400 },
    Bounds { ..basin, bottom: -100, top: 0 },
    Bounds { left: 300, right: 400, bottom: 200, top: 300 },
    Bounds { ..basin, left: 100, right: 100 },
    Bounds { ..basin, bottom: 100, top: 100 },
  )
  expect not basin.shares_area(other) and not other.shares_area(basin)
}

test "boxes share area if they overlap by a centimetre, nest or form a cross" {
  other = each(
    Bounds { left: 299, right: 400, bottom: 199, top: 300 },
    Bounds { left: 100, right: 101, bottom: 100, top: 101 },
    Bounds { left: 100, right: 200, bottom: -100, top: 300 },
    basin,
  )
  expect basin.shares_area(other) and other.shares_area(basin)
}
