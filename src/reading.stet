// Puts a field book's measurements into a survey.
import ./field_book { Measurement }
import ./grid { Square }
import ./network { Height }
import ./router { Router }
import ./survey { Run, Survey }

pub type Outcome = already_there | filled_in | added

// Where a measurement went.
pub data Placement { run: Size, outcome: Outcome }

// The survey with a book in it. There's a placement for each measurement, in the book's order.
pub data Reading { survey: Survey, placements: List<Placement> }

pub fn Reading.of(current: Survey, bytes: [u8]) -> Reading {
  book = field_book.parse(bytes, current)

  // This comes first, since a missing road would be on an earlier line than the book's own fault.
  entered = enter(current, book.measurements)
  if book.fault is some(fault) { fail fault }
  entered
}

pub fn Reading.first_changed_run(self) -> Size? {
  @placements.first_where(placement => placement.outcome is not :already_there)?.run
}

pub fn Reading.summary(self) -> Text {
  (filled_in, added, there) = (@count(:filled_in), @count(:added), @count(:already_there))
  "Book read: {filled_in} filled in, {added} added, {there} already there."
}

fn Reading.count(self, outcome: Outcome) -> Size {
  @placements.count(placement => placement.outcome == outcome)
}

fn enter(current: Survey, measurements: [Measurement]) -> Reading {
  var changed = current, placements = List<Placement>()
  var spare = SpareRuns.of(current.runs), ways = Ways.of(current)
  for measured in measurements {
    if spare.take_between(measured.from, measured.to, measured.rise) is some(run) {
      placements.push(Placement { run, outcome: :already_there })
    } else if spare.take_between(measured.from, measured.to, none) is some(run) {
      fill_in(edit changed, run, measured)
      placements.push(Placement { run, outcome: :filled_in })
    } else {
      run = changed.runs.size
      ways.add_run(edit changed, measured)
      fill_in(edit changed, run, measured)
      placements.push(Placement { run, outcome: :added })
    }
  }

  Reading { survey: changed, placements }
}

fn fill_in(edit changed: Survey, run: Size, measured: Measurement) {
  is_forward = changed.runs[run].start() == measured.from
  changed.set_rise(run, if is_forward { measured.rise } else { -measured.rise })
  if measured.meters is not none { changed.set_meters(run, measured.meters) }
}

// What a run is looked up by.
data Key { start: Square, end: Square, rise: Height? }

// The runs that were there before the reading, and that no measurement has had yet. Each list has
// its lowest number last.
type SpareRuns { by_key: Map<Key, List<Size>> }

fn SpareRuns.of(runs: [Run]) -> SpareRuns {
  var by_key = Map<Key, List<Size>>()
  for number, run in reverse runs {
    by_key.get_or_insert(Key { start: run.start(), end: run.end(), rise: run.rise }, [])
      .push(number)
  }

  SpareRuns { by_key }
}

// Takes a run that has this rise, or an unmeasured one if that's none. Those that are drawn in this
// direction come first.
fn SpareRuns.take_between(edit self, from: Square, to: Square, rise: Height?) -> Size? {
  if @take_lowest(Key { start: from, end: to, rise }) is some(run) { return run }
  @take_lowest(Key { start: to, end: from, rise: rise.map(height => -height) })
}

fn SpareRuns.take_lowest(edit self, key: Key) -> Size? {
  edit numbers = @by_key.get(key) else return none
  numbers.pop()
}

// Where new runs go. `first_runs` has the lowest-numbered run between two markers, both ways round.
type Ways { first_runs: Map<(Square, Square), Size> = Map(), router: Router }

fn Ways.of(current: Survey) -> Ways {
  var ways = Ways { router: Router(current.roads) }
  for number, run in current.runs { ways.note(number, run) }
  ways
}

fn Ways.note(edit self, number: Size, run: Run) {
  _ = @first_runs.get_or_insert((run.start(), run.end()), number)
  _ = @first_runs.get_or_insert((run.end(), run.start()), number)
}

// Adds an unmeasured run in the measurement's direction.
fn Ways.add_run(edit self, edit changed: Survey, measured: Measurement) {
  Run { route, meters, .. } = @new_run(changed, measured.from, measured.to)
    else fail field_book.fault_at(measured.line, "No road leads between those markers.")
  number = changed.runs.size
  changed.add_run(route) catch _ { panic("the route follows roads between two markers") }
  changed.set_meters(number, meters)
  @note(number, changed.runs[number])
}

fn Ways.new_run(edit self, current: Survey, from: Square, to: Square) -> Run? {
  number = @first_runs.get((from, to)) else return Run { route: try @router.route(from, to) }
  first = current.runs[number]
  Run {
    route: if first.start() == from { first.route } else { first.route.reversed() },
    meters: first.meters,
  }
}
