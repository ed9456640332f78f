// Outlines that several modules' tests share.
import ./polygon { Coordinate, Point }

pub fn outline(pairs: [(Coordinate, Coordinate)]) -> List<Point> {
  pairs.map(((x, y)) => Point { x, y })
}

pub fn rectangle(width: Coordinate, height: Coordinate) -> List<Point> {
  outline([(0, 0), (width, 0), (width, height), (0, height)])
}

// A rectangle with two of its corners swapped, so that it crosses itself.
pub fn bow_tie(width: Coordinate, height: Coordinate) -> List<Point> {
  outline([(0, 0), (width, height), (width, 0), (0, height)])
}

// A rectangle that's given by where its sides are.
pub fn patch(
  left: Coordinate,
  right: Coordinate,
  bottom: Coordinate,
  top: Coordinate,
) -> List<Point> {
  outline([(left, bottom), (right, bottom), (right, top), (left, top)])
}
