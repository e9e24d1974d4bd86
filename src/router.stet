// Finds many shortest routes on one map. A book may need thousands of long ones, and `grid.route`
// would search most of the map for each.
import ./grid { Direction, Square }

// A road square is known by its position in `squares`.
pub type Router {
  squares: Set<Square>,
  neighbors: List<List<Size>>,
  visits: List<Visit>,  // kept between searches, so that a short one has nothing to clear
  searches: Int = 0,
}

// The latest search that reached a square, and where it came from.
data Visit { search: Int, came_from: Size }

pub fn Router.new(roads: Set<Square>) -> Router {
  Router {
    squares: roads,
    neighbors: roads.map(
      square => Direction.all.filter_map(direction => roads.position(try square.step(direction)))
    ),
    visits: List.filled(roads.size, Visit { search: 0, came_from: 0 }),
  }
}

// Returns the squares of a shortest way along the roads, including both ends.
pub fn Router.route(edit self, from: Square, to: Square) -> List<Square>? {
  claim if result is some(route) { route.first() == from and route.last() == to }

  (start, goal) = (try @squares.position(from), try @squares.position(to))
  if not @search(start, goal) { return none }

  var way_back: List<Square> = [to], at = goal
  while at != start {
    at = @visits[at].came_from
    way_back.push(@squares.key_at(at))
  }

  way_back.reversed()
}

// Hadlock's search. Each step leads toward the goal or away from it, so the shortest way is the one
// with the fewest steps away. Those wait at the back of the queue, and the others go first.
fn Router.search(edit self, start: Size, goal: Size) -> Bool {
  @searches += 1
  target = @squares.key_at(goal)
  var queue = Deque<(Size, Size)>()
  queue.push_back((start, start))
  while queue.pop_front() is some((at, came_from)) {
    if @visits[at].search == @searches { continue }
    @visits[at] = Visit { search: @searches, came_from }
    if at == goal { return true }

    left = steps_apart(@squares.key_at(at), target)
    for next in @neighbors[at] {
      if @visits[next].search == @searches { continue }
      is_nearer = steps_apart(@squares.key_at(next), target) < left
      if is_nearer { queue.push_front((next, at)) } else { queue.push_back((next, at)) }
    }
  }

  false
}

// How many steps it would take if every square were a road.
fn steps_apart(a: Square, b: Square) -> Int { (a.x - b.x).abs() + (a.y - b.y).abs() }
