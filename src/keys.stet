// What each key does.
import extra/tui { Key, Mods }
import ./app { App, Page }
import ./grid { Direction }

// How many squares the cursor moves with Shift.
const stride = 5

// How many rows Page Up and Page Down move the selection.
const page_rows = 10

table direction_of(key: Key) -> Direction? {
  :up or :char('k') or :char('K')    => :north
  :right or :char('l') or :char('L') => :east
  :down or :char('j') or :char('J')  => :south
  :left or :char('h') or :char('H')  => :west
  else                               => none
}

// Returns false if the key has no meaning here, or is for the open prompt.
pub fn press(edit state: App, key: Key, mods: Mods) -> Bool {
  state.notice = ""
  state.trial = none
  if state.prompt is not none {
    if key is :escape { state.prompt = none }
    return key is :escape
  }

  if mods is not (:plain | :shift) { return false }

  if state.shows_help {
    state.shows_help = false
    return true
  }

  if direction_of(key) is some(direction) {
    is_stride = mods is :shift or key is :char('A'..='Z')
    state.move_cursor(direction, if is_stride { stride } else { 1 })
    return true
  }

  if state.tool is :run(drawing) and key is :enter | :char(' ') | :char('r') {
    state.extend_run(drawing)
    return true
  }

  // Any other command puts down the tool, since it may remove what that depends on.
  if key is not (:char('d') | :char('e') | :char('m')) or state.tool is :run(_) {
    state.tool = :pointer
  }

  match key {
    :tab => state.move_selection(if mods is :shift { -1 } else { 1 })
    :page_down => state.move_selection(page_rows)
    :page_up => state.move_selection(-page_rows)
    :char('r') => state.start_run()
    :char(digit) if digit.to_digit(10) is some(number) and Page.all.get(number - 1) is some(page) =>
      state.open_page(page)
    :enter => state.activate()
    :char('v') => state.enter_rise()
    :char('b') => state.ask(:book)
    :char('w') => state.ask(:heights_file)
    :char('t') => state.try_mistake()
    :char('g') => state.enter_length()
    :char('s') => state.ask(:scale)
    :char('c') => state.ask(:accuracy)
    :char('u') => state.undo()
    :char('U') => state.redo()
    :char('x') => state.remove_run()
    :char('d') => state.toggle_tool(:road)
    :char('e') => state.toggle_tool(:eraser)
    :char('m') => state.place_marker()
    :char('f') => state.fix_height()
    :char('X') => state.remove_marker()
    :char('?') => state.shows_help = true
    :escape => {}
    else => return false
  }

  true
}
