// Surveys for the tests of other modules.
import random
import ./grid { Square }
import ./network { Height }
import ./survey { Survey }

// The square of a marker on the street below.
fn on_street(marker: Size) -> Square { Square { x: 2 * marker, y: 0 } }

// A straight, level street, with markers A, B and so on, 1 km apart. Its known heights are 0. Each
// run is given by its markers and its rise.
pub fn street(markers: Size, fixed: [Size], runs: [(Size, Size, Height?)]) -> Survey {
  var made = Survey()
  made.square_meters = 500
  for x in 0..2 * markers - 1 { made.add_road(Square { x, y: 0 }) }
  for marker in 0..markers { made.add_marker(on_street(marker), made.unused_name()) }
  for marker in fixed { made.fix_height(on_street(marker), 0) }
  for run, (from, to, rise) in runs {
    made.add_run(grid.route(made.roads, on_street(from), on_street(to)) else [])
    made.set_rise(run, rise)
  }

  made
}

// A street whose known heights are given, by marker. Every run is 1 km long, whatever it passes.
pub fn leveled(heights: [Height?], runs: [(Size, Size, Height?)]) -> Survey {
  var made = street(heights.size, [], runs)
  for marker, height in heights { made.fix_height(on_street(marker), height) }
  for run in 0..runs.size { made.set_meters(run, 1000) }
  made
}

// A, B and C are fixed, and each has two runs to D. They all agree if C is at 104 and #1 is +1.
pub fn three_known(c: Height, first_rise: Height = 1) -> Survey {
  leveled(
    [100, 102, c, none],
    [(0, 3, first_rise), (0, 3, 1), (1, 3, -1), (1, 3, -1), (2, 3, -3), (2, 3, -3)],
  )
}

// A street with this many runs in a row between two known heights. The first is 1 m too high.
pub fn path_with_mistake(runs: Size) -> Survey {
  var made = street(runs + 1, [0, runs], List.filled_by(runs, run => (run, run + 1, 0)))
  made.set_rise(0, 1)
  made
}

// A town of streets, with some markers, known heights and runs at random.
pub fn town(seed: u64) -> Survey {
  var rng = random.new(seed), made = Survey()
  for x in 0..=6 {
    for y in 0..=6 {
      if x % 3 == 0 or y % 3 == 0 { made.add_road(Square { x, y }) }
    }
  }

  var squares = made.roads.keys()
  rng.shuffle(edit squares)
  squares.truncate(2 + rng.below(6))
  for i, square in squares {
    made.add_marker(square, made.unused_name())
    if i == 0 or rng.below(5) == 0 { made.fix_height(square, 1) }
  }

  for _ in 0..rng.below(10) {
    rng.shuffle(edit squares)
    made.add_run(
      grid.route(made.roads, squares[0], squares[1]) else panic("the streets are joined")
    )
  }

  made
}

// The rises of a level town, in which one run in five is wrong.
pub const mostly_level: List<Height?> = [0.3, 0, 0, 0, 0]

// Gives each run one of these rises, at random.
pub fn scatter_rises(edit made: Survey, edit rng: random.Rng, rises: [Height?]) {
  for run in 0..made.runs.size { made.set_rise(run, rises[rng.below(rises.size)]) }
}
