// The state of the interface, and what the user can do to it.
part selection

import ./book_file
import ./fit { Fit }
import ./grid { Direction, Square }
import ./heights
import ./heights_csv
import ./heights_file { HeightsWriter }
import ./questions { Prompt, Question }
import ./reading { Reading }
import ./results { Results }
import ./sketch { Viewport }
import ./suggest { Suggestion }
import ./survey { Refusal, Survey }
import ./trial { Trial }
import ./wording

// What moving the cursor does.
pub type Tool = pointer | road | eraser | run(Drawing)

// A run that's being drawn. `settled` goes from its first marker to the last point that the user
// chose. `whole` carries on to the cursor, and is none if no road leads there.
pub data Drawing { settled: List<Square>, whole: List<Square>? }

// Each step holds a whole survey, so this bounds the memory.
const undo_steps = 100

// This is copied for every key, so whatever is large is Frozen.
pub type App {
  pub readonly survey: Frozen<Survey>,
  pub readonly revision: Int = 0,
  past: List<Frozen<Survey>> = [],
  future: List<Frozen<Survey>> = [],  // what has been undone
  is_in_stroke: Bool = false,         // whether the tool in hand has changed the roads yet
  heights_writer: HeightsWriter,
  pub readonly plan: Frozen<Fit>,
  pub readonly results: Frozen<Results>,
  pub readonly suggestions: Frozen<List<Suggestion>> = Frozen.of([]),
  pub readonly page: Page = :runs,
  pub readonly selected: Size = 0,  // a row of the list
  pub readonly cursor: Square = Square { x: 0, y: 0 },
  pub tool: Tool = :pointer,
  pub viewport: Viewport = Viewport {},
  pub shows_help: Bool = false,
  pub prompt: Prompt? = none,
  pub notice: Text = "",           // shown until the next key
  pub trial: Trial? = none,        // shown until the next key
  pub save_problem: Text? = none,  // why the last save failed
}
  // **Up to date.** The plan and the results are always those of the survey as it is now.
  claim @survey.is_planned_as(@plan.checks.net)
  claim @survey.is_measured_as(@results.fit.checks.net) and @results.accuracy == @survey.accuracy

  // A save goes by the revision, so a change that left it alone would never be saved.
  claim every method {
    @revision > old @revision or (@revision == old @revision and identical(@survey, old @survey))
  }

// `path` is where the survey is kept, so that the heights are never written there.
pub fn App.new(take opened: Survey, take path: Path) -> App {
  App {
    heights_writer: HeightsWriter(path),
    plan: Frozen.of(Fit.of(opened.planned_network())),
    results: Frozen.of(Results.of(opened.measured_network(), opened.accuracy)),
    survey: Frozen.of(opened),
  }
}

// If the change is refused, this says why and returns false.
fn App.change(edit self, apply: fn(edit Survey) fails Refusal) -> ignorable Bool {
  var changed = copy @survey.value
  apply(edit changed) catch refusal {
    @notice = refusal.message
    return false
  }

  @change_to(changed)
  true
}

// Every change to the survey comes through here.
fn App.change_to(edit self, take changed: Survey) {
  claim @survey.value == old changed

  if changed == @survey.value { return }

  // All of the road that's laid or erased in one stroke is undone together.
  is_stroke = @tool is :road | :eraser
  if not (is_stroke and @is_in_stroke) { @past.push(@survey) }
  if @past.size > undo_steps { _ = @past.remove(0) }
  @is_in_stroke = is_stroke
  @future.clear()
  @switch_to(Frozen.of(changed))
}

pub fn App.undo(edit self) {
  earlier = @past.pop() else return @say("There's nothing to undo.")
  @future.push(@survey)
  @switch_to(earlier)
}

pub fn App.redo(edit self) {
  later = @future.pop() else return @say("There's nothing to redo.")
  @past.push(@survey)
  @switch_to(later)
}

// Replaces the survey, and works out again whatever that affects.
fn App.switch_to(edit self, take next: Frozen<Survey>) {
  @survey = next
  @revision += 1
  planned = @survey.planned_network()
  if planned != @plan.checks.net { @plan = Frozen.of(Fit.of(planned)) }

  measured = @survey.measured_network()
  if measured != @results.fit.checks.net or @survey.accuracy != @results.accuracy {
    @results = Frozen.of(Results.of(measured, @survey.accuracy))
  }

  @refresh_suggestions()
  @selected = min(@selected, max(@row_count() - 1, 0))
}

pub fn App.move_cursor(edit self, direction: Direction, squares: Size) {
  for _ in 0..squares {
    @cursor = @cursor.step(direction) else return
    @use_tool()
  }

  @select_at_cursor()
}

// Picks up a tool and uses it where the cursor is, or puts it down if it's already in hand.
pub fn App.toggle_tool(edit self, tool: Tool) {
  @tool = if @tool == tool { :pointer } else { tool }
  @is_in_stroke = false
  @use_tool()
}

fn App.use_tool(edit self) {
  square = @cursor
  match @tool {
    :pointer => {}
    :road => @change(draft => draft.add_road(square))
    :eraser => @change(draft => draft.remove_road(square))
    :run(Drawing { settled, .. }) => {
      last = settled.size - 1
      rest = grid.route(@survey.roads, settled[last], square)
      @tool = :run(Drawing { settled, whole: rest.map(squares => settled[..last] + squares) })
    }
  }
}

pub fn App.start_run(edit self) {
  if not @survey.markers.has(@cursor) { return @say("A run has to start at a marker.") }
  if @page is not :runs { @open_page(:runs) }
  @tool = :run(Drawing { settled: [@cursor], whole: [@cursor] })
}

// At a marker, this ends the run and starts the next one. Elsewhere, it pins the route so far.
pub fn App.extend_run(edit self, drawn: Drawing) {
  route = drawn.whole else return @say("No road leads there.")
  if not @survey.markers.has(@cursor) {
    @tool = :run(Drawing { settled: route, whole: route })
  } else if @change(draft => draft.add_run(route)) {
    @selected = @survey.runs.size - 1
    @start_run()
  }
}

pub fn App.remove_run(edit self) {
  run = @run_to_change() else return
  title = wording.run_title(@survey.value, run)
  @change(draft => draft.remove_run(run))
  @say("Removed {title}. Press u to undo.")
}

pub fn App.enter_rise(edit self) { @ask(:rise(@run_to_change() else return)) }
pub fn App.enter_length(edit self) { @ask(:length(@run_to_change() else return)) }

pub fn App.try_mistake(edit self) { @ask(:mistake(@run_to_change() else return)) }

fn App.say(edit self, message: Str) { @notice = message }

// Places a marker at the cursor, or asks for a new name for the one that's there.
pub fn App.place_marker(edit self) {
  square = @cursor
  if @survey.markers.has(square) { return @ask(:name(square)) }
  @change(draft => draft.add_marker(square, draft.unused_name()))
}

pub fn App.remove_marker(edit self) {
  square = @cursor
  runs_before = @survey.runs.size
  if not @change(draft => draft.remove_marker(square)) { return }
  runs = (runs_before - @survey.runs.size).with_noun("run", "runs")
  @say("Removed the marker and {runs}. Press u to undo.")
}

pub fn App.fix_height(edit self) {
  if @survey.markers.has(@cursor) {
    @ask(:height(@cursor))
  } else {
    @say(Refusal.no_marker.message)
  }
}

pub fn App.ask(edit self, question: Question) {
  @prompt = Prompt { question, typed: question.current_answer(@survey.value) }
}

// Acts on what was typed. The prompt stays open if that isn't accepted.
pub fn App.answer(edit self) {
  Prompt { question, typed } = copy @prompt else return
  is_accepted = @accept(question, typed) catch problem {
    @notice = problem.message
    return
  }

  if is_accepted { @prompt = none }
}

fn App.accept(edit self, question: Question, typed: Str) -> Bool {
  match question {
    :name(square) => @change(draft => draft.rename_marker(square, typed.trim()))
    :height(square) => {
      height = questions.optional_height(typed)
      @change(draft => draft.fix_height(square, height))
    }
    :rise(run) => {
      rise = questions.optional_height(typed)
      is_accepted = @change(draft => draft.set_rise(run, rise))

      // A field book is typed in order, so the next run is selected if it's still to do.
      if @survey.runs.get(run + 1) is some(next) and next.rise is none { @move_selection(1) }
      is_accepted
    }
    :length(run) => {
      meters = if typed.is_blank() { none } else { some(questions.distance(typed)) }
      @change(draft => draft.set_meters(run, meters))
    }
    :mistake(run) => {
      @trial = Trial.of(@survey.value, run, questions.mistake(typed))
      true
    }
    :scale => {
      meters = questions.distance(typed)
      @change(draft => draft.square_meters = meters)
    }
    :accuracy => {
      accuracy = questions.accuracy(typed)
      @change(draft => draft.accuracy = accuracy)
    }
    :book => @read_book(typed)
    :heights_file => @write_heights(typed)
  }
}

// If the book is bad, this says why and returns false.
fn App.read_book(edit self, path: Str) -> Bool {
  claim reading.keeps_what_was_known(old @survey.value, @survey.value)

  // **Whole or not at all.**
  claim if result {
    last Reading.of returned made and @survey.value == made.survey
  }

  claim result
    or (identical(@survey, old @survey)
      and identical(@past, old @past)
      and identical(@future, old @future))

  entered = Reading.of(@survey.value, book_file.read(path)) catch bad {
    @notice = bad.message
    return false
  }

  @notice = entered.summary()
  run = entered.first_changed_run() else return true

  // The page comes first, or the change might work out suggestions that nobody would see.
  @turn_to(:runs)
  @change_to(entered.survey)
  @select(run)
  true
}

// If the file isn't written, this says why and returns false.
fn App.write_heights(edit self, path: Str) -> Bool {
  // Writing isn't a change.
  claim identical(self, App { ..old self, notice: @notice, heights_writer: @heights_writer })

  // **As shown.** What's written is made from the results that page 5 has now.
  claim before HeightsWriter.write(_, typed, contents) {
    typed == path and contents == heights_csv.encode(old @survey.value, old @results.value)
  }

  claim result == (HeightsWriter.write returned _)

  @heights_writer.write(path, heights_csv.encode(@survey.value, @results.value)) catch e {
    @notice = e.message
    return false
  }

  count = @results.fit.adjusted.heights.count(height => height is not none)
  has_warning = not heights.warnings(@results.value).is_empty()
  caveat = if has_warning { ", but see the warning on page 5" } else { "" }
  @notice = "Wrote {count.with_noun("height", "heights")}{caveat}."
  true
}
