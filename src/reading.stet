// Puts a field book's measurements into a survey.
import ./field_book { Measurement }
import ./grid { Square }
import ./network { Height }
import ./router { Router }
import ./survey { Run, Survey }

pub type Outcome = already_there | filled_in | added

// Where a measurement went.
pub data Placement { run: Size, outcome: Outcome }

// The survey with a book in it. There's a placement for each measurement, in the book's order.
pub data Reading { survey: Survey, placements: List<Placement> }

// Whether the markers and the measured runs are just as they were.
pub spec fn keeps_what_was_known(before: Survey, after: Survey) -> Bool {
  after.markers == before.markers and keeps_measured(before.runs, after.runs)
}

spec fn keeps_measured(before: [Run], after: [Run]) -> Bool {
  after.size >= before.size
    and every i in 0..before.size { before[i].rise is none or after[i] == before[i] }
}

// Whether each measurement is in the run that it's placed in, and no two share one.
spec fn are_in_own_runs(book: [Measurement], placements: [Placement], runs: [Run]) -> Bool {
  placements.size == book.size and every i in 0..book.size {
    placements[i].run < runs.size
      and has_measurement(runs[placements[i].run], book[i])
      and every j in 0..i { placements[j].run != placements[i].run }
  }
}

spec fn has_measurement(run: Run, measured: Measurement) -> Bool {
  rise = run.rise else return false
  (start, end) = (run.route[0], run.route[run.route.size - 1])
  (start == measured.from and end == measured.to and rise == measured.rise)
    or (start == measured.to and end == measured.from and rise == -measured.rise)
}

pub spec fn is_nothing_new(placements: [Placement]) -> Bool {
  every placement in placements { placement.outcome is :already_there }
}

pub fn Reading.of(current: Survey, bytes: [u8]) -> Reading {
  claim if succeeds { keeps_what_was_known(current, result.survey) }
  claim if succeeds and is_nothing_new(result.placements) { identical(result.survey, current) }

  // **Whole.** The book had no fault, and each of its measurements is in a run of its own.
  claim if succeeds {
    parsed = field_book.parse(bytes, current)
    parsed.fault is none
      and are_in_own_runs(parsed.measurements, result.placements, result.survey.runs)
  }

  book = field_book.parse(bytes, current)

  // This comes first, since a missing road would be on an earlier line than the book's own fault.
  entered = enter(current, book.measurements)
  if book.fault is some(fault) { fail fault }
  entered
}

pub fn Reading.first_changed_run(self) -> Size? {
  @placements.first_where(placement => placement.outcome is not :already_there)?.run
}

pub fn Reading.summary(self) -> Text {
  (filled_in, added, there) = (@count(:filled_in), @count(:added), @count(:already_there))
  "Book read: {filled_in} filled in, {added} added, {there} already there."
}

fn Reading.count(self, outcome: Outcome) -> Size {
  @placements.count(placement => placement.outcome == outcome)
}

fn enter(current: Survey, measurements: [Measurement]) -> Reading {
  claim if succeeds { keeps_what_was_known(current, result.survey) }
  claim if succeeds {
    are_in_own_runs(measurements, result.placements, result.survey.runs)
  }

  claim if succeeds and is_nothing_new(result.placements) { identical(result.survey, current) }

  var changed = current, placements = List<Placement>()
  var spare = SpareRuns.of(current.runs), ways = Ways.of(current)
  for done, measured in measurements {
    invariant keeps_what_was_known(current, changed)
    invariant are_in_own_runs(measurements[..done], placements, changed.runs)
    invariant if is_nothing_new(placements) { identical(changed, current) }
    invariant ways.is_index_of(changed.runs)

    // A spare run has no measurement of this book, and is still as it was when it was listed.
    invariant spare.is_index_of(current.runs)
    invariant every placement in placements { not spare.has(current.runs, placement.run) }
    invariant every i in 0..current.runs.size {
      if spare.has(current.runs, i) { changed.runs[i] == current.runs[i] }
    }

    if spare.take_between(measured.from, measured.to, measured.rise) is some(run) {
      placements.push(Placement { run, outcome: :already_there })
    } else if spare.take_between(measured.from, measured.to, none) is some(run) {
      fill_in(edit changed, run, measured)
      placements.push(Placement { run, outcome: :filled_in })
    } else {
      run = changed.runs.size
      ways.add_run(edit changed, measured)
      fill_in(edit changed, run, measured)
      placements.push(Placement { run, outcome: :added })
    }
  }

  Reading { survey: changed, placements }
}

fn fill_in(edit changed: Survey, run: Size, measured: Measurement) {
  is_forward = changed.runs[run].start() == measured.from
  changed.set_rise(run, if is_forward { measured.rise } else { -measured.rise })
  if measured.meters is not none { changed.set_meters(run, measured.meters) }
}

// What a run is looked up by.
data Key { start: Square, end: Square, rise: Height? }

// The runs that were there before the reading, and that no measurement has had yet. Each list has
// its lowest number last.
type SpareRuns { by_key: Map<Key, List<Size>> }

spec fn key_of(run: Run) -> Key {
  Key { start: run.route[0], end: run.route[run.route.size - 1], rise: run.rise }
}

// Whether each run that's listed is under its own key, and just once.
spec fn SpareRuns.is_index_of(self, runs: [Run]) -> Bool {
  every key, numbers in @by_key {
    every i in 0..numbers.size {
      numbers[i] < runs.size
        and key_of(runs[numbers[i]]) == key
        and every j in 0..i { numbers[j] > numbers[i] }
    }
  }
}

spec fn SpareRuns.has(self, runs: [Run], run: Size) -> Bool {
  run < runs.size and @by_key.get(key_of(runs[run])) is some(numbers) and numbers.has(run)
}

fn SpareRuns.of(runs: [Run]) -> SpareRuns {
  claim result.is_index_of(runs)

  var by_key = Map<Key, List<Size>>()
  for number, run in reverse runs {
    invariant SpareRuns { by_key }.is_index_of(runs)
    invariant every _, numbers in by_key {
      every listed in numbers { listed >= number }
    }

    by_key.get_or_insert(Key { start: run.start(), end: run.end(), rise: run.rise }, [])
      .push(number)
  }

  SpareRuns { by_key }
}

// Takes a run that has this rise, or an unmeasured one if that's none. Those that are drawn in this
// direction come first.
fn SpareRuns.take_between(edit self, from: Square, to: Square, rise: Height?) -> Size? {
  if @take_lowest(Key { start: from, end: to, rise }) is some(run) { return run }
  @take_lowest(Key { start: to, end: from, rise: rise.map(height => -height) })
}

fn SpareRuns.take_lowest(edit self, key: Key) -> Size? {
  edit numbers = @by_key.get(key) else return none
  numbers.pop()
}

// Where new runs go. `first_runs` has the lowest-numbered run between two markers, both ways round.
type Ways { first_runs: Map<(Square, Square), Size> = Map(), router: Router }

spec fn Ways.is_index_of(self, runs: [Run]) -> Bool {
  every ends, number in @first_runs {
    number < runs.size
      and (ends == (runs[number].start(), runs[number].end())
        or ends == (runs[number].end(), runs[number].start()))
  }
}

fn Ways.of(current: Survey) -> Ways {
  claim result.is_index_of(current.runs)

  var ways = Ways { router: Router(current.roads) }
  for number, run in current.runs {
    invariant ways.is_index_of(current.runs)

    ways.note(number, run)
  }

  ways
}

fn Ways.note(edit self, number: Size, run: Run) {
  _ = @first_runs.get_or_insert((run.start(), run.end()), number)
  _ = @first_runs.get_or_insert((run.end(), run.start()), number)
}

// Adds an unmeasured run in the measurement's direction.
fn Ways.add_run(edit self, edit changed: Survey, measured: Measurement) {
  proved require @is_index_of(changed.runs)
  claim if succeeds {
    last = (old changed.runs).size
    @is_index_of(changed.runs)
      and changed.markers == old changed.markers
      and changed.runs.size == last + 1
      and (every i in 0..last { changed.runs[i] == (old changed.runs)[i] })
      and changed.runs[last].start() == measured.from
      and changed.runs[last].end() == measured.to
  }

  Run { route, meters, .. } = @new_run(changed, measured.from, measured.to)
    else fail field_book.fault_at(measured.line, "No road leads between those markers.")
  number = changed.runs.size
  changed.add_run(route) catch _ { panic("the route follows roads between two markers") }
  changed.set_meters(number, meters)
  @note(number, changed.runs[number])
}

fn Ways.new_run(edit self, current: Survey, from: Square, to: Square) -> Run? {
  number = @first_runs.get((from, to)) else return Run { route: try @router.route(from, to) }
  first = current.runs[number]
  Run {
    route: if first.start() == from { first.route } else { first.route.reversed() },
    meters: first.meters,
  }
}
