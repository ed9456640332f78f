// The box around an outline, which says where on the site it lies.
import ./polygon { Coordinate, Point }

pub data Bounds { left: Coordinate, right: Coordinate, bottom: Coordinate, top: Coordinate }

// Returns the smallest rectangle, with sides along x and y, that holds the vertices. As with an
// area, an outline with no vertices gets an empty one, though no file can hold such an outline.
pub fn around(vertices: [Point]) -> Bounds {
  claim vertices.is_empty() or is_smallest_around(result, vertices)

  first = vertices.first() else return Bounds { left: 0, right: 0, bottom: 0, top: 0 }
  var box = Bounds { left: first.x, right: first.x, bottom: first.y, top: first.y }
  for vertex in vertices {
    box = Bounds {
      left: min(box.left, vertex.x),
      right: max(box.right, vertex.x),
      bottom: min(box.bottom, vertex.y),
      top: max(box.top, vertex.y),
    }
  }

  box
}

// No vertex is outside the box, and there's one on each side.
spec fn is_smallest_around(box: Bounds, vertices: [Point]) -> Bool {
  (every vertex in vertices {
    box.left <= vertex.x <= box.right and box.bottom <= vertex.y <= box.top
  })
    and (any vertex in vertices { vertex.x == box.left })
    and (any vertex in vertices { vertex.x == box.right })
    and (any vertex in vertices { vertex.y == box.bottom })
    and (any vertex in vertices { vertex.y == box.top })
}

// Touching isn't enough, so a box with no width or no height shares area with nothing.
pub fn Bounds.shares_area(self, other: Bounds) -> Bool {
  claim result == any corner: Point { holds_square(self, corner) and holds_square(other, corner) }

  spec lowest = Point { x: max(@left, other.left), y: max(@bottom, other.bottom) }
  prove holds_square(self, lowest) == (lowest.x < @right and lowest.y < @top)
  prove holds_square(other, lowest) == (lowest.x < other.right and lowest.y < other.top)
  max(@left, other.left) < min(@right, other.right)
    and max(@bottom, other.bottom) < min(@top, other.top)
}

// The box covers the square centimetre that has this lower left corner.
spec fn holds_square(box: Bounds, corner: Point) -> Bool {
  box.left <= corner.x
    and corner.x + 1 <= box.right
    and box.bottom <= corner.y
    and corner.y + 1 <= box.top
}

// Returns how far the four sides moved, added up.
pub fn Bounds.distance(self, other: Bounds) -> Int {
  (@left - other.left).abs()
    + (@right - other.right).abs()
    + (@bottom - other.bottom).abs()
    + (@top - other.top).abs()
}
