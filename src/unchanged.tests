import ./shapes { outline }

type Small = Int where 0 <= it <= 1
type Corners = List<(Small, Small)> where it.size <= 12

// There are only four places for a vertex, so most of these outlines come back to one.
fn crowded(corners: Corners) -> List<Point> { corners.map(((x, y)) => Point { x, y }) }

test "vertices are the same from any start, in either direction and with repeats" (
  corners: Corners,
) {
  vertices = crowded(corners)
  expect has_same_vertices(vertices, vertices)
  for start in 0..vertices.size {
    turned = vertices[start..] + vertices[..start]
    closed = turned + [turned[0], turned[0]]
    for drawing in [turned, turned.reversed(), closed, closed.flat_map(each => [each, each])] {
      expect has_same_vertices(vertices, drawing) and has_same_vertices(drawing, vertices)
      expect standard_drawing(drawing) == standard_drawing(vertices)
    }
  }
}

test "a vertex that's moved, added, visited again or put in another order is a change" {
  bow_tie = outline([(0, 0), (4, 4), (4, 0), (0, 4)])
  redrawn = each(
    outline([(0, 0), (4, 4), (4, 0), (0, 5)]),
    outline([(0, 0), (2, 2), (4, 4), (4, 0), (0, 4)]),
    outline([(0, 0), (4, 4), (0, 0), (4, 4), (4, 0), (0, 4)]),
    outline([(0, 0), (4, 0), (4, 4), (0, 4)]),
    bow_tie + bow_tie,
  )
  expect not has_same_vertices(bow_tie, redrawn) and not has_same_vertices(redrawn, bow_tie)
  expect standard_drawing(redrawn) != standard_drawing(bow_tie)
}

// A model, which spells an outline in every way that it could be drawn, and picks the first.
fn first_spelling(path: [Int]) -> Text {
  var word = ""
  for i, place in path {
    if place != path[(i + 1) % path.size] { word.add_int(place) }
  }

  if word.is_empty() { return "{path[0]}" }
  backward = word.char_list().reversed().map(char => "{char}").join("")
  spellings = [word, backward].flat_map(way => List.filled_by(way.size, i => way[i..] + way[..i]))
  spellings.sorted()[0]
}

test "every two short outlines through three places get the model's answer" {
  paths = List.filled_by(3.pow(6), choice => List.filled_by(6, i => choice / 3.pow(i) % 3))
  drawings = paths.map(path => (outline(path.map(x => (x, 0))), first_spelling(path)))
  for (a, a_spelling) in drawings {
    for (b, b_spelling) in drawings { expect has_same_vertices(a, b) == (a_spelling == b_spelling) }
  }
}

test "every short outline through three places has the model's spelling as its standard drawing" {
  for choice in 0..3.pow(8) {
    path = List.filled_by(8, i => choice / 3.pow(i) % 3)
    drawing = standard_drawing(outline(path.map(x => (x, 0))))
    expect drawing.map(point => "{point.x}").join("") == first_spelling(path)
  }
}
