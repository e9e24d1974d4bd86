// The map is a grid of squares. Two road squares are joined if they share a side.

// The map ends here, so that sums of coordinates can't overflow.
const map_edge = 1_000_000

pub type Coordinate = Int where -map_edge <= it <= map_edge

// x grows to the east, and y to the south.
pub data Square { x: Coordinate, y: Coordinate }

pub table Direction | dx: Int | dy: Int {
  north             | 0       | -1
  east              | 1       | 0
  south             | 0       | 1
  west              | -1      | 0
}

// Returns none at the edge of the map.
pub fn Square.step(self, direction: Direction) -> Square? {
  Square { x: try Coordinate.of(@x + direction.dx), y: try Coordinate.of(@y + direction.dy) }
}

// Returns none unless the squares share a side.
pub fn Square.direction_to(self, other: Square) -> Direction? {
  Direction.all.first_where(direction => @step(direction) == other)
}

// Returns the squares of a shortest way along the roads, including both ends.
pub fn route(roads: Set<Square>, from: Square, to: Square) -> List<Square>? {
  routes_to_nearest(roads, [from], 1, square => square == to).first()
}

// Returns shortest routes from any of the starts to at most `count` goals, nearest first. No route
// passes through a goal.
pub fn routes_to_nearest(
  roads: Set<Square>,
  starts: [Square],
  count: Size,
  is_goal: fn(Square) -> Bool,
) -> List<List<Square>> {
  var came_from = Map.of(starts, start => (start, start))
  var queue = Deque<Square>()
  var routes = List<List<Square>>()
  for start in starts { queue.push_back(start) }
  while routes.size < count and queue.pop_front() is some(square) {
    if is_goal(square) {
      routes.push(route_to(square, came_from))
      continue
    }

    for direction in Direction.all {
      next = square.step(direction) else continue
      if not roads.has(next) or came_from.has(next) { continue }
      came_from[next] = square
      queue.push_back(next)
    }
  }

  routes
}

// A start of the search is a square that came from itself.
fn route_to(end: Square, came_from: Map<Square, Square>) -> List<Square> {
  var squares: List<Square> = [end], square = end
  while came_from[square] != square {
    square = came_from[square]
    squares.push(square)
  }

  squares.reversed()
}

test "there's no step off the edge of the map" {
  corner = Square { x: map_edge, y: -map_edge }
  expect corner.step(:east) is none and corner.step(:north) is none
  expect corner.step(:west) == Square { x: map_edge - 1, y: -map_edge }
}

test "a route takes the shorter way round, and there's none across a gap" {
  ring = [(0, 0), (1, 0), (2, 0), (2, 1), (2, 2), (1, 2), (0, 2), (0, 1)]
  squares = List.filled_by(8, i => Square { x: ring[i].0, y: ring[i].1 })
  expect route(Set.of(squares), squares[0], squares[3]) == squares[..4]
  expect route(Set.of(squares[..2] + squares[3..5]), squares[0], squares[3]) is none
}
