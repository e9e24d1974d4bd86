import ./grid

fn at(x: grid.Coordinate) -> Square { Square { x, y: 0 } }

// A straight road of five squares, with a run from A at one end to B in the middle.
fn one_run() -> Survey {
  var survey = Survey()
  for x in 0..5 { survey.add_road(at(x)) }
  survey.add_marker(at(0), "A")
  survey.add_marker(at(2), "B")
  survey.add_run([at(0), at(1), at(2)])
  survey
}

test "a marker needs a free square of road, and a name of its own" {
  var survey = one_run()
  expect survey.add_marker(at(9), "C") fails :off_road
  expect survey.add_marker(at(2), "C") fails :has_marker
  expect survey.add_marker(at(3), "A") fails :name_taken
  expect survey.rename_marker(at(2), each("", " ", "a\x1bb")) fails :bad_name
  survey.rename_marker(at(2), "B")
  expect survey == one_run() and survey.unused_name() == "C"
}

expect [0, 25, 26, 701, 702].map(number => letters(number)) == ["A", "Z", "AA", "ZZ", "AAA"]

test "a run has to follow roads between two markers" {
  var survey = one_run()
  expect survey.add_run([at(0), at(2)]) fails :broken_route
  expect survey.add_run([at(0), at(1)]) fails :no_marker
  expect survey.add_run([at(0), at(1), at(0)]) fails :same_marker
  expect survey.add_run([at(0), at(-1), at(0), at(1), at(2)]) fails :off_road
  expect survey.remove_road(at(1)) fails :road_in_use
  expect survey == one_run()
}

test "a marker takes its own runs with it, and the others keep their ends" {
  var survey = one_run()
  survey.add_marker(at(4), "C")
  survey.add_run([at(4), at(3), at(2)])
  survey.remove_marker(at(0))
  expect survey.planned_network().links == [Link { from: 1, to: 0, meters: 200 }]
}

test "a run's length comes from the map unless it's given" {
  var survey = one_run()
  survey.square_meters = 250
  expect survey.planned_network().links[0].meters == 500
  survey.set_meters(0, 431)
  expect survey.planned_network().links[0].meters == 431
}

test "removing a run or a marker leaves the other runs as they were, in order" {
  var survey = one_run()
  survey.add_marker(at(4), "C")
  for rise in 1..=3 {
    survey.add_run(List.filled_by(5, x => at(x)))
    survey.set_rise(rise, Height.units(rise))
  }

  passing = copy survey.runs[1..]
  var without_run = copy survey
  without_run.remove_run(0)
  survey.remove_marker(at(2))
  expect without_run.runs == passing and survey.runs == passing
}
