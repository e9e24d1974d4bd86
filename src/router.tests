import random

test "every route follows the roads, and is as short as a plain search finds" (seed: u64) {
  var rng = random.new(seed), roads = Set<Square>()
  for x in -4..5 {
    for y in -4..5 {
      if rng.below(10) < 7 { roads.add(Square { x, y }) }
    }
  }

  var router = Router(roads)
  for _ in 0..20 {
    (from, to) = (roads.key_at(rng.below(roads.size)), roads.key_at(rng.below(roads.size)))
    found = router.route(from, to)
    expect found?.size == grid.route(roads, from, to)?.size

    route = found else continue
    expect route.first() == from and route.last() == to and route.all(square => roads.has(square))
    for i in 1..route.size { expect route[i - 1].direction_to(route[i]) is not none }
  }
}

test "on open ground, it looks at no square that's off the route" {
  roads = Set.of(List.filled_by(400, i => Square { x: i % 20, y: i / 20 }))
  var router = Router(roads)
  expect router.route(Square { x: 2, y: 17 }, Square { x: 15, y: 3 })?.size == 28
  expect router.visits.count(visit => visit.search > 0) == 28
}
