import ./shapes { outline, rectangle }

expect area(rectangle(300, 200)).halves == 2 * 60_000

test "a triangle can enclose half a square centimetre" {
  expect area(outline([(0, 0), (1, 0), (0, 1)])).halves == 1
}

test "a notch is left out of the area" {
  expect area(outline([(0, 0), (4, 0), (4, 4), (2, 1), (0, 4)])).halves == 2 * 10
}

test "repeating the first vertex at the end changes nothing" (vertices: List<Point>) {
  expect area(vertices + vertices.first_items(1)) == area(vertices)
}

test "a sliver far from the origin is exact" {
  far = 10_000_000_000
  expect area(outline([(far, far), (far - 1, far), (far, far - 1)])).halves == 1
}

test "the largest square is exact" {
  far = 10_000_000_000
  square = outline([(-far, -far), (far, -far), (far, far), (-far, far)])
  expect area(square).halves == 800_000_000_000_000_000_000
}

test "a bar chart's area is the sum of its bars" (heights: List<u8>) {
  var vertices = outline([(heights.size, 0), (0, 0)])
  for x, height in heights { vertices.append(outline([(x, height), (x + 1, height)])) }
  expect area(vertices).halves == 2 * heights.sum(height => Int(height))
}
