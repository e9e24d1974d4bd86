import random
import ./field_book { BadBook }
import ./survey { Distance }
import ./surveys { street, town }

fn Survey.after(self, lines: Str) -> Reading {
  Reading.of(self, "from,to,rise,meters\n" + lines) catch bad { panic("{bad.message}") }
}

fn Reading.rises(self) -> List<Height?> { @survey.runs.map(run => run.rise) }

test "each run stands for one measurement, so a repeat in the same book is added" {
  reading = street(2, [], [(0, 1, 1)]).after("B,A,-1,7\nA,B,1,\nA,B,1,")
  expect reading.summary() == "Book read: 0 filled in, 2 added, 1 already there."
  expect reading.rises() == [1, 1, 1] and reading.first_changed_run() == 1
  expect reading.survey.runs.all(run => run.meters is none)
}

test "a rise with the wrong sign isn't already there, and zero has no sign" {
  expect street(2, [], [(0, 1, 1)]).after(each("B,A,1,", "A,B,-1,")).survey.runs.size == 2
  expect street(2, [], [(0, 1, 0)]).after("B,A,0,").first_changed_run() is none
}

test "a run that has the rise is matched before an unmeasured one is filled in" {
  reading = street(2, [], [(0, 1, none), (1, 0, -1)]).after("A,B,1,")
  expect reading.rises() == [none, -1]
}

test "unmeasured runs in the book's direction come first, and then the lowest number" {
  current = street(2, [], [(1, 0, none), (0, 1, none), (1, 0, none), (0, 1, none)])
  expect current.after("A,B,1,\nA,B,2,\nA,B,3,\nA,B,4,").rises() == [-3, 1, -4, 2]
}

test "an added run goes the way of the first one, even if that's the long way round" {
  var current = street(2, [], [])
  detour = [(0, 0), (0, 1), (1, 1), (2, 1), (2, 0)].map(((x, y)) => Square { x, y })
  for square in detour { current.add_road(square) }
  current.add_run(detour)
  current.set_rise(0, 1)
  current.set_meters(0, 700)
  current = current.after("A,B,2,30\nB,A,3,").survey
  expect current.runs[1] == Run { route: detour, rise: 2, meters: 30 }
  expect current.runs[2] == Run { route: detour.reversed(), rise: 3, meters: 700 }
}

test "a missing road is named if it's the first fault, on its measurement's last line" {
  var current = street(2, [], [])
  current.add_road(Square { x: 9, y: 9 })
  current.add_marker(Square { x: 9, y: 9 }, "M")
  expect Reading.of(
    current,
    "from,to,rise\nA,,1\n,M,1\n" + each("", "A,Z,1", "A,,1", "\""),
  ) fails BadBook { message: "Line 3: No road leads between those markers." }
  expect Reading.of(current, "from,to,rise\nA,Z,1\nA,M,1") fails BadBook {
    message: "Line 2: No marker is named \"Z\".",
  }
}

// A run, with just the size of its route, since any shortest way will do.
data ModelRun { from: Square, to: Square, squares: Size, rise: Height?, meters: Distance? }

fn model_runs(current: Survey) -> List<ModelRun> {
  current.runs.map(run => ModelRun {
    from: run.start(),
    to: run.end(),
    squares: run.route.size,
    rise: run.rise,
    meters: run.meters,
  })
}

fn ModelRun.joins(self, measured: Measurement) -> Bool {
  Set.of([@from, @to]) == Set.of([measured.from, measured.to])
}

fn ModelRun.turned(self, measured: Measurement) -> Height {
  if @from == measured.from { measured.rise } else { -measured.rise }
}

// The three rules, as they're written. Returns the runs, and what became of each measurement.
fn model(current: Survey, book: [Measurement]) -> (List<ModelRun>, List<Outcome>) {
  var runs = model_runs(current), outcomes = List<Outcome>(), used = List<Size>()
  for measured in book {
    between = List.filled_by(runs.size, i => i).filter(i => runs[i].joins(measured))
    same = between.filter(i => runs[i].rise == runs[i].turned(measured) and not used.has(i))
    if same.first() is some(run) {
      used.push(run)
      outcomes.push(:already_there)
      continue
    }

    unmeasured = between.filter(i => runs[i].rise is none)
    run = unmeasured.min_by(i => (runs[i].from != measured.from, i)) else runs.size
    outcomes.push(if run < runs.size { :filled_in } else { :added })
    if run == runs.size {
      (from, to) = (measured.from, measured.to)
      shortest = grid.route(current.roads, from, to) else panic("the streets are joined")
      runs.push(
        if between.first() is some(first) {
          ModelRun { ..runs[first], from, to }
        } else {
          ModelRun { from, to, squares: shortest.size, rise: none, meters: none }
        }
      )
    }

    runs[run].rise = runs[run].turned(measured)
    runs[run].meters = measured.meters else runs[run].meters
    used.push(run)
  }

  (runs, outcomes)
}

// A town that's partly measured, and a book for it. There are few rises, so that they often match.
fn town_and_book(seed: u64) -> (Survey, List<Measurement>) {
  var current = town(seed), rng = random.new(~seed)
  for run in 0..current.runs.size {
    if rng.below(2) == 0 { current.set_rise(run, Height.units(rng.below(3) - 1)) }
    if rng.below(2) == 0 { current.set_meters(run, 1 + rng.below(999)) }
  }

  var squares = current.markers.keys(), book = List<Measurement>()
  for i in 0..rng.below(20) {
    rng.shuffle(edit squares)
    book.push(Measurement {
      from: squares[0],
      to: squares[1],
      rise: Height.units(rng.below(3) - 1),
      meters: if rng.below(2) == 0 { none } else { some(1 + rng.below(999)) },
      line: i + 2,
    })
  }

  (current, book)
}

fn Survey.after_all(self, book: [Measurement]) -> Reading {
  lines = book.map(measured => {
    (from, to) = (@markers[measured.from].name, @markers[measured.to].name)
    "{from},{to},{measured.rise}," + (measured.meters.map(meters => "{meters}") else "")
  })

  @after(lines.join("\n"))
}

test "measurements go where a plain model of the rules puts them" (seed: u64) {
  (current, book) = town_and_book(seed)
  reading = current.after_all(book)
  outcomes = reading.placements.map(placement => placement.outcome)
  expect (model_runs(reading.survey), outcomes) == model(current, book)
}

test "reading a book again changes nothing, and nor does having read its start" (
  seed: u64,
  lines: u8,
) {
  (current, book) = town_and_book(seed)
  once = current.after_all(book).survey
  again = once.after_all(book)
  expect again.survey == once and again.first_changed_run() is none

  last_evening = current.after_all(book[..lines % (book.size + 1)]).survey
  expect last_evening.after_all(book).survey == once
}
