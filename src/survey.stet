// Everything that the planner has drawn and entered, and the changes that can be made to it.
import unicode
import ./grid { Square }
import ./network { Height, Link, Meters, Network }

// A length that the user gives, in meters. No run is longer than the way round the Earth.
pub type Distance = Int where 1 <= it <= 40_000_000

pub type Millimeters = Decimal(2)

// The standard error of a run of 1 km, in millimeters. It grows with the square root of the length.
pub type Accuracy = Millimeters where 0.01 <= it <= 1000

pub const default_square_meters = 100
pub const default_accuracy: Accuracy = 2

// `height` is none unless it's fixed.
pub data Marker { name: Text, height: Height? = none }

// The route has every square from one marker to the other. `rise` is none until it's measured, and
// `meters` is none unless it replaces the length on the map.
pub data Run { route: List<Square>, rise: Height? = none, meters: Distance? = none }
  where route.size >= 2

pub fn Run.start(self) -> Square { @route[0] }
pub fn Run.end(self) -> Square { @route[@route.size - 1] }

pub table Refusal | message: Str {
  off_road        | "That has to be on a road."
  road_in_use     | "A marker or a run is on that road."
  has_marker      | "There's already a marker there."
  no_marker       | "There's no marker there."
  bad_name        | "A name has to be printable, and not blank."
  name_taken      | "Another marker has that name."
  same_marker     | "A run has to end at another marker."
  broken_route    | "A run can't skip a square."
}

pub type Survey {
  pub readonly roads: Set<Square> = Set(),
  pub readonly markers: Map<Square, Marker> = Map(),
  pub readonly runs: List<Run> = [],
  pub square_meters: Distance = default_square_meters,
  pub accuracy: Accuracy = default_accuracy,
}
  // **Along roads.** Every run follows roads from one marker to another.
  claim every run in @runs { is_along(run.route, @roads) and joins_markers(run, @markers) }

spec fn is_along(route: [Square], roads: Set<Square>) -> Bool {
  (every square in route { roads.has(square) }) and every i in 1..route.size {
    (route[i].x - route[i - 1].x).abs() + (route[i].y - route[i - 1].y).abs() == 1
  }
}

spec fn joins_markers(run: Run, markers: Map<Square, Marker>) -> Bool {
  markers.has(run.start()) and markers.has(run.end()) and run.start() != run.end()
}

pub fn Survey.new() -> Survey { Survey {} }

pub fn Survey.add_road(edit self, square: Square) { @roads.add(square) }

pub fn Survey.remove_road(edit self, square: Square) {
  if @markers.has(square) or @runs.any(run => run.route.has(square)) { fail Refusal.road_in_use }
  @roads.swap_remove(square)
}

pub fn Survey.add_marker(edit self, square: Square, name: Str) {
  if not @roads.has(square) { fail Refusal.off_road }
  if @markers.has(square) { fail Refusal.has_marker }
  @check_name(square, name)
  @markers[square] = Marker { name }
}

pub fn Survey.rename_marker(edit self, square: Square, name: Str) {
  @check_name(square, name)
  edit marker = @markers.get(square) else fail Refusal.no_marker
  marker.name = name
}

fn Survey.check_name(self, square: Square, name: Str) {
  if unicode.trim(name).is_empty() or name.chars.any(char => char.is_unsafe_to_print()) {
    fail Refusal.bad_name
  }

  if @markers.any((at, other) => other.name == name and at != square) { fail Refusal.name_taken }
}

// Returns the first of A to Z, AA, AB and so on that no marker has.
pub fn Survey.unused_name(self) -> Text {
  taken = Set.of(@markers.map((_, marker) => marker.name))
  var number = 0
  while taken.has(letters(number)) { number += 1 }
  letters(number)
}

fn letters(number: Size) -> Text {
  last = "{Char(u8(65 + number % 26))}"
  if number < 26 { last } else { letters(number / 26 - 1) + last }
}

// Fixes a marker's height, or frees it if that's none.
pub fn Survey.fix_height(edit self, square: Square, height: Height?) {
  edit marker = @markers.get(square) else fail Refusal.no_marker
  marker.height = height
}

// Removes the runs that end at the marker too.
pub fn Survey.remove_marker(edit self, square: Square) {
  // A run that only passes the marker is kept, with its measurement.
  claim if succeeds {
    @runs == (old @runs).filter(
      run => run.route[0] != square and run.route[run.route.size - 1] != square
    )
  }

  if not @markers.has(square) { fail Refusal.no_marker }
  @runs.retain(run => run.start() != square and run.end() != square)
  @markers.retain((at, _) => at != square)
}

pub fn Survey.add_run(edit self, take route: List<Square>) {
  if route.size < 2 { fail Refusal.same_marker }
  if route.any(square => not @roads.has(square)) { fail Refusal.off_road }
  for i in 1..route.size {
    if route[i - 1].direction_to(route[i]) is none { fail Refusal.broken_route }
  }

  run = Run { route }
  if not @markers.has(run.start()) or not @markers.has(run.end()) { fail Refusal.no_marker }
  if run.start() == run.end() { fail Refusal.same_marker }
  @runs.push(run)
}

pub fn Survey.remove_run(edit self, run: Size) {
  claim @runs == (old @runs).without(run)

  _ = @runs.remove(run)
}

pub fn Survey.set_rise(edit self, run: Size, rise: Height?) { @runs[run].rise = rise }
pub fn Survey.set_meters(edit self, run: Size, meters: Distance?) { @runs[run].meters = meters }

pub fn Survey.route_meters(self, route: [Square]) -> Int { (route.size - 1) * @square_meters }
pub fn Survey.run_meters(self, run: Run) -> Meters { run.meters else @route_meters(run.route) }

// Returns the number by which a Network knows the marker on this square.
pub fn Survey.marker_number(self, square: Square) -> Size {
  @markers.position(square) else panic("a marker is on this square")
}

fn Survey.link(self, run: Run) -> Link {
  Link {
    from: @marker_number(run.start()),
    to: @marker_number(run.end()),
    meters: @run_meters(run),
  }
}

// Whether the network has this survey's markers and runs, in order, and no others. Each run has its
// own ends and its own length, and the same markers are fixed.
spec fn Survey.is_drawn_as(self, net: Network) -> Bool {
  net.known.size == @markers.size
    and net.links.size == @runs.size
    and (every i in 0..@markers.size {
      (net.known[i] is none) == (@markers.value_at(i).height is none)
    })
    and every i in 0..@runs.size {
      (run, link) = (@runs[i], net.links[i])
      @has_marker_at(link.from, run.route[0])
        and @has_marker_at(link.to, run.route[run.route.size - 1])
        and link.meters == (run.meters else (run.route.size - 1) * @square_meters)
    }
}

spec fn Survey.has_marker_at(self, marker: Size, square: Square) -> Bool {
  marker < @markers.size and @markers.keys()[marker] == square
}

// Whether it also has the heights and rises that were entered, and uses just the measured runs.
pub spec fn Survey.is_measured_as(self, net: Network) -> Bool {
  @is_drawn_as(net)
    and (every i in 0..@markers.size { net.known[i] == @markers.value_at(i).height })
    and every i in 0..@runs.size {
      link = net.links[i]
      if @runs[i].rise is some(rise) {
        link.is_used and link.rise == rise
      } else {
        not link.is_used
      }
    }
}

// Whether it also uses every run, and is level, so that it has no mismatch.
pub spec fn Survey.is_planned_as(self, net: Network) -> Bool {
  @is_drawn_as(net)
    and (every known in net.known { (known else 0) == 0 })
    and every link in net.links { link.is_used and link.rise == 0 }
}

// Returns the network in which only the measured runs are used.
pub fn Survey.measured_network(self) -> Network {
  claim @is_measured_as(result)

  Network {
    known: @markers.values().map(marker => marker.height),
    links: @runs.map(run => Link {
      ..@link(run),
      rise: run.rise else 0,
      is_used: run.rise is not none,
    }),
  }
}

// Returns all of the runs, as if they were measured perfectly on level ground.
pub fn Survey.planned_network(self) -> Network {
  claim @is_planned_as(result)

  Network {
    known: @markers.map((_, marker) => marker.height.map(_ => Height.units(0))),
    links: @runs.map(run => @link(run)),
  }
}
