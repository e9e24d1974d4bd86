// The state of the interface, and what the user can do to it.
import ./grid { Direction, Square }
import ./questions { Prompt, Question }
import ./sketch { Viewport }
import ./survey { Refusal, Survey }

// What moving the cursor does.
pub type Tool = pointer | road | eraser

// This is copied for every key, so whatever is large is Frozen.
pub data App {
  survey: Frozen<Survey>,
  cursor: Square = Square { x: 0, y: 0 },
  tool: Tool = :pointer,
  viewport: Viewport = Viewport {},
  prompt: Prompt? = none,
  notice: Text = "",  // shown until the next key
}

pub fn App.new(take opened: Survey) -> App { App { survey: Frozen.of(opened) } }

// Every change to the survey comes through here. If it's refused, this says why and returns false.
fn App.change(edit self, apply: fn(edit Survey) fails Refusal) -> ignorable Bool {
  var changed = copy @survey.value
  apply(edit changed) catch refusal {
    @notice = refusal.message
    return false
  }

  @survey = Frozen.of(changed)
  true
}

pub fn App.move_cursor(edit self, direction: Direction, squares: Size) {
  for _ in 0..squares {
    @cursor = @cursor.step(direction) else return
    @use_tool()
  }
}

// Picks up a tool and uses it where the cursor is, or puts it down if it's already in hand.
pub fn App.toggle_tool(edit self, tool: Tool) {
  @tool = if @tool == tool { :pointer } else { tool }
  @use_tool()
}

fn App.use_tool(edit self) {
  square = @cursor
  match @tool {
    :pointer => {}
    :road => @change(draft => draft.add_road(square))
    :eraser => @change(draft => draft.remove_road(square))
  }
}

// Places a marker at the cursor, or asks for a new name for the one that's there.
pub fn App.place_marker(edit self) {
  square = @cursor
  if @survey.markers.has(square) { return @ask(:name(square)) }
  @change(draft => draft.add_marker(square, draft.unused_name()))
}

pub fn App.remove_marker(edit self) {
  square = @cursor
  @change(draft => draft.remove_marker(square))
}

pub fn App.fix_height(edit self) {
  if @survey.markers.has(@cursor) {
    @ask(:height(@cursor))
  } else {
    @notice = Refusal.no_marker.message
  }
}

pub fn App.ask(edit self, question: Question) {
  @prompt = Prompt { question, typed: question.current_answer(@survey.value) }
}

// Acts on what was typed. The prompt stays open if that isn't accepted.
pub fn App.answer(edit self) {
  Prompt { question, typed } = copy @prompt else return
  is_accepted = @accept(question, typed) catch mistake {
    @notice = mistake.message
    return
  }

  if is_accepted { @prompt = none }
}

fn App.accept(edit self, question: Question, typed: Str) -> Bool {
  match question {
    :name(square) => @change(draft => draft.rename_marker(square, typed.trim()))
    :height(square) => {
      height = questions.optional_height(typed)
      @change(draft => draft.fix_height(square, height))
    }
  }
}
