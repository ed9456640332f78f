// The box around an outline, which says where on the site it lies.
import ./polygon { Coordinate, Point }

pub data Bounds { left: Coordinate, right: Coordinate, bottom: Coordinate, top: Coordinate }

// Returns the smallest rectangle, with sides along x and y, that holds the vertices. As with an
// area, an outline with no vertices gets an empty one, though no file can hold such an outline.
pub fn around(vertices: [Point]) -> Bounds {
  first = vertices.first() else return Bounds { left: 0, right: 0, bottom: 0, top: 0 }
  var box = Bounds { left: first.x, right: first.x, bottom: first.y, top: first.y }
  for vertex in vertices {
    box = Bounds {
      left: min(box.left, vertex.x),
      right: max(box.right, vertex.x),
      bottom: min(box.bottom, vertex.y),
      top: max(box.top, vertex.y),
    }
  }

  box
}

// Touching isn't enough, so a box with no width or no height shares area with nothing.
pub fn Bounds.shares_area(self, other: Bounds) -> Bool {
  max(@left, other.left) < min(@right, other.right)
    and max(@bottom, other.bottom) < min(@top, other.top)
}

// Returns how far the four sides moved, added up.
pub fn Bounds.distance(self, other: Bounds) -> Int {
  (@left - other.left).abs()
    + (@right - other.right).abs()
    + (@bottom - other.bottom).abs()
    + (@top - other.top).abs()
}
