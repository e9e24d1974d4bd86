// The map is a grid of squares. Two road squares are joined if they share a side.

// The map ends here, so that sums of coordinates can't overflow.
const map_edge = 1_000_000

pub type Coordinate = Int where -map_edge <= it <= map_edge

// x grows to the east, and y to the south.
pub data Square { x: Coordinate, y: Coordinate }

pub table Direction | dx: Int | dy: Int {
  north             | 0       | -1
  east              | 1       | 0
  south             | 0       | 1
  west              | -1      | 0
}

// Returns none at the edge of the map.
pub fn Square.step(self, direction: Direction) -> Square? {
  Square { x: try Coordinate.of(@x + direction.dx), y: try Coordinate.of(@y + direction.dy) }
}

test "there's no step off the edge of the map" {
  corner = Square { x: map_edge, y: -map_edge }
  expect corner.step(:east) is none and corner.step(:north) is none
  expect corner.step(:west) == Square { x: map_edge - 1, y: -map_edge }
}
